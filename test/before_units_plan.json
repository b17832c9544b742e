{
  "workshop": {
    "budget": 150000,
    "beds": {},
    "student_places": 0,
    "hold_top_ups": false
  },
  "entries": [
    {
      "applicant": {
        "name": "A",
        "priority": 50,
        "stay": {
          "arrives": "2027-03-07",
          "departs": "2027-03-11"
        },
        "travel_cost": 50000,
        "hotel_per_night": 9000,
        "own_funding": 0,
        "stated_minimum": 50000,
        "is_student": false
      },
      "status": {
        "offered": {
          "cash": 50000
        }
      }
    },
    {
      "applicant": {
        "name": "B",
        "priority": 50,
        "stay": {
          "arrives": "2027-03-07",
          "departs": "2027-03-11"
        },
        "travel_cost": 50000,
        "hotel_per_night": 9000,
        "own_funding": 0,
        "stated_minimum": 50000,
        "is_student": false
      },
      "status": {
        "offered": {
          "cash": 50000
        }
      }
    },
    {
      "applicant": {
        "name": "C",
        "priority": 60,
        "stay": {
          "arrives": "2027-03-07",
          "departs": "2027-03-11"
        },
        "travel_cost": 50000,
        "hotel_per_night": 9000,
        "own_funding": 0,
        "stated_minimum": 50000,
        "is_student": false
      },
      "status": {
        "offered": {
          "cash": 50000
        }
      }
    }
  ]
}
