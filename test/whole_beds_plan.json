{
  "workshop": {
    "budget": 100000,
    "beds": {
      "2027-03-07": 1,
      "2027-03-08": 1,
      "2027-03-09": 1,
      "2027-03-10": 1
    },
    "student_places": 0
  },
  "entries": [
    {
      "applicant": {
        "name": "A",
        "priority": 50,
        "stay": {
          "arrives": "2027-03-07",
          "departs": "2027-03-09"
        },
        "travel_cost": 50000,
        "hotel_per_night": 9000,
        "own_funding": 0,
        "is_student": false
      },
      "status": {
        "offered": {
          "cash": 50000,
          "bed": {
            "arrives": "2027-03-07",
            "departs": "2027-03-09"
          }
        }
      }
    },
    {
      "applicant": {
        "name": "B",
        "priority": 50,
        "stay": {
          "arrives": "2027-03-09",
          "departs": "2027-03-11"
        },
        "travel_cost": 50000,
        "hotel_per_night": 9000,
        "own_funding": 0,
        "is_student": false
      },
      "status": {
        "offered": {
          "cash": 50000,
          "bed": {
            "arrives": "2027-03-09",
            "departs": "2027-03-11"
          }
        }
      }
    },
    {
      "applicant": {
        "name": "C",
        "priority": 10,
        "stay": {
          "arrives": "2027-03-07",
          "departs": "2027-03-11"
        },
        "travel_cost": 30000,
        "hotel_per_night": 9000,
        "own_funding": 0,
        "is_student": false
      },
      "status": "waiting"
    }
  ]
}
