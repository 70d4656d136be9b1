{
  "same_date": "shared",
  "junctions": [
    { "name": "Spring Branch", "inflow": 6, "flows_to": "Lower Ford" },
    { "name": "Upper Ford", "inflow": 130, "flows_to": "Lower Ford", "loss_percent": 20 },
    { "name": "Lower Ford" }
  ],
  "rights": [
    { "name": "Alder Ditch", "date": "1889-05-01", "at": "Upper Ford", "amount": 120,
      "returns": { "at": "Lower Ford", "percent": 25 } },
    { "name": "Birch Ditch", "date": "1889-05-01", "at": "Lower Ford", "amount": 100 },
    { "name": "Cedar Ditch", "date": "1889-05-01", "at": "Lower Ford", "amount": 42 },
    { "name": "Spring Farm", "date": "1889-05-01", "at": "Spring Branch", "amount": 30 },
    { "name": "Newcomer", "date": "1950-03-01", "at": "Upper Ford", "amount": 15 }
  ]
}
