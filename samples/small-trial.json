{
  "name": "North field",
  "traits": [
    {"name": "height", "unit": "cm", "min": 0, "max": 300},
    {"name": "health", "min": 1, "max": 9, "whole_numbers": true}
  ],
  "rows": [
    [
      {"code": "101", "stake": "S101", "variety": "Aurora", "earlier": {"height": 41.25, "health": 8}},
      {"code": "102", "stake": "S102", "empty": true},
      {"code": "103", "stake": "S103", "variety": "Borealis", "earlier": {"height": 35, "health": 6}}
    ],
    [
      {"code": "201", "stake": "S201", "variety": "Cirrus", "earlier": {"height": 48, "health": 7}},
      {"code": "202", "stake": "S202", "variety": "Drizzle", "earlier": {"height": 30, "health": 4}},
      {"code": "203", "stake": "S203", "variety": "Equinox", "earlier": {"height": 44, "health": 9}}
    ]
  ]
}
