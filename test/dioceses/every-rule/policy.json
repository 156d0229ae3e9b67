{"diocese": "Westhaven", "year": 2027, "target": 60000, "average": {"from": 2024, "to": 2025}, "bands": [{"above": 20000, "percent": 8}, {"above": 150000, "percent": 10}], "caps": {"percent_of_income": 12, "increase_percent": 10}, "minimum": 1000, "exemptions": {"bequests": {"first": 10000, "percent": 50}, "grants": {"percent": 100}}, "estimate_uplift_percent": 5}
