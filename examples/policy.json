{
  "required_points": 100,
  "document_types": [
    {"name": "passport", "points": 70, "proves": ["name", "birth_date"], "max_age": {"years": 10}, "max_counted": 1},
    {"name": "birth certificate", "points": 50, "proves": ["name", "birth_date"], "max_counted": 1},
    {"name": "driving licence", "points": 40, "proves": ["name", "birth_date", "address"], "max_counted": 1},
    {"name": "utility bill", "points": 25, "proves": ["address"], "max_age": {"months": 3}, "max_counted": 2},
    {"name": "bank statement", "points": 20, "proves": ["address"], "max_age": {"days": 90}, "max_counted": 2},
    {"name": "marriage certificate", "points": 10, "proves": ["name_change"], "max_counted": 2},
    {"name": "deed poll", "points": 10, "proves": ["name_change"], "max_counted": 2}
  ]
}
