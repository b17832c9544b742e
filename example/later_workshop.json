{
  "budget": 600000,
  "student_places": 2,
  "beds": {"2027-03-07": 2, "2027-03-08": 2, "2027-03-09": 2, "2027-03-10": 2}
}
