{
  "junctions": [
    { "name": "Dry Wash", "inflow": 15, "flows_to": "Forks", "loss_percent": 100 },
    { "name": "Aspen Creek", "inflow": 30, "flows_to": "Forks" },
    { "name": "Dam", "inflow": 120, "flows_to": "Forks", "loss_percent": 10 },
    { "name": "Forks", "flows_to": "Town", "loss_percent": 5 },
    { "name": "Town", "minimum_flow": 25 }
  ],
  "rights": [
    { "name": "Pioneer Ditch", "date": "1871-04-02", "at": "Forks", "amount": 90,
      "returns": { "at": "Town", "percent": 40 } },
    { "name": "Aspen Ranch", "date": "1879-06-15", "at": "Aspen Creek", "amount": 40 },
    { "name": "Highline Canal", "date": "1890-03-01", "at": "Dam", "amount": 80,
      "returns": { "at": "Forks", "percent": 50 } },
    { "name": "Waterworks", "date": "1912-09-30", "at": "Town", "amount": 20 },
    { "name": "Aspen Orchard", "date": "1934-05-11", "at": "Aspen Creek", "amount": 10 },
    { "name": "Mesa Farm", "date": "1968-07-22", "at": "Dry Wash", "amount": 12 }
  ],
  "releases": [
    { "owner": "Waterworks", "from": "Dam", "to": "Town", "amount": 40 }
  ]
}
