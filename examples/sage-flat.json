{
  "junctions": [
    { "name": "Ford", "inflow": 6200, "flows_to": "Town" },
    { "name": "Town" }
  ],
  "rights": [
    { "name": "Town Canal", "date": "1880-05-01", "at": "Town", "amount": 5000 },
    { "name": "Hill Ditch", "date": "1910-05-01", "at": "Ford", "amount": 9000, "minimum_draw": 2000 },
    { "name": "Sage Farm", "date": "1935-05-01", "at": "Ford", "amount": 1500, "minimum_draw": 500 },
    { "name": "Newcomer", "date": "1960-05-01", "at": "Ford", "amount": 800, "minimum_draw": 100 }
  ]
}
