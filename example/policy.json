{
  "diocese": "Diocese of Westhaven",
  "year": 2027,
  "target": 190000,
  "average": { "from": 2023, "to": 2025 },
  "bands": [
    { "above": 20000, "percent": 8 },
    { "above": 150000, "percent": 11 },
    { "above": 500000, "percent": 13 }
  ],
  "caps": { "percent_of_income": 12, "increase_percent": 10, "maximum": 120000 },
  "exemptions": {
    "bequests": { "first": 10000, "percent": 50 },
    "building_fund": { "percent": 100 },
    "school": { "percent": 100 }
  },
  "estimate_uplift_percent": 5
}
