{
  "sources": [
    {"name": "UTILITY-A", "rating": 200000},
    {"name": "UTILITY-B", "rating": 200000},
    {"name": "GENERATOR", "rating": 100000}
  ],
  "units": [
    {"name": "BOARD-A", "rating": 200000},
    {"name": "BOARD-B", "rating": 200000},
    {"name": "UPS-A", "rating": 60000},
    {"name": "UPS-B", "rating": 60000},
    {"name": "PDU-A", "rating": 80000},
    {"name": "PDU-B", "rating": 80000}
  ],
  "cables": [
    {"breaker": "MAIN-A", "from": "UTILITY-A", "to": "BOARD-A", "rating": 200000},
    {"breaker": "MAIN-B", "from": "UTILITY-B", "to": "BOARD-B", "rating": 200000},
    {"breaker": "GEN-A", "from": "GENERATOR", "to": "BOARD-A", "rating": 100000, "initially": "open"},
    {"breaker": "TIE", "from": "BOARD-A", "to": "BOARD-B", "rating": 100000, "initially": "open", "tie": true},
    {"breaker": "UPS-A-IN", "from": "BOARD-A", "to": "UPS-A", "rating": 70000},
    {"breaker": "UPS-A-OUT", "from": "UPS-A", "to": "PDU-A", "rating": 65000},
    {"breaker": "BYPASS-A", "from": "BOARD-A", "to": "PDU-A", "rating": 65000, "initially": "open"},
    {"breaker": "UPS-B-IN", "from": "BOARD-B", "to": "UPS-B", "rating": 70000},
    {"breaker": "UPS-B-OUT", "from": "UPS-B", "to": "PDU-B", "rating": 65000}
  ],
  "racks": [
    {"name": "PHOTOS", "draw": 24000, "protected": true, "feeds": [
      {"breaker": "PHOTOS-A", "from": "PDU-A", "rating": 30000},
      {"breaker": "PHOTOS-B", "from": "PDU-B", "rating": 30000}
    ]},
    {"name": "CHAT", "draw": 27001, "protected": true, "feeds": [
      {"breaker": "CHAT-A", "from": "PDU-A", "rating": 30000},
      {"breaker": "CHAT-B", "from": "PDU-B", "rating": 30000}
    ]},
    {"name": "BATCH", "draw": 15000, "protected": false, "feeds": [
      {"breaker": "BATCH-B", "from": "PDU-B", "rating": 20000}
    ]}
  ],
  "transfers": [["BYPASS-A", "UPS-A-OUT"], ["TIE", "MAIN-A", "MAIN-B"]]
}
