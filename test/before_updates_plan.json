{
  "workshop": {
    "budget": 86000,
    "beds": {},
    "student_places": 0
  },
  "entries": [
    {
      "applicant": {
        "name": "A",
        "priority": 90,
        "stay": {
          "arrives": "2027-03-07",
          "departs": "2027-03-11"
        },
        "travel_cost": 50000,
        "hotel_per_night": 9000,
        "own_funding": 0,
        "is_student": false
      },
      "status": {
        "offered": {
          "cash": 86000
        }
      }
    },
    {
      "applicant": {
        "name": "B",
        "priority": 60,
        "stay": {
          "arrives": "2027-03-07",
          "departs": "2027-03-11"
        },
        "travel_cost": 50000,
        "hotel_per_night": 9000,
        "own_funding": 0,
        "is_student": false
      },
      "status": "waiting"
    },
    {
      "applicant": {
        "name": "S",
        "priority": 10,
        "stay": {
          "arrives": "2027-03-07",
          "departs": "2027-03-11"
        },
        "travel_cost": 50000,
        "hotel_per_night": 9000,
        "own_funding": 0,
        "is_student": true
      },
      "status": "waiting"
    }
  ]
}
