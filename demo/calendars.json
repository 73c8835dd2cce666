{
  "vet": {"dates": ["2027-04-06", "2027-04-13"], "delay": 0.3},
  "ministry": {"dates": ["2027-04-15", "2027-04-28", "2027-05-12", "2027-05-26"], "fee": 25, "delay": 0.9},
  "airline": {"dates": ["2027-04-23", "2027-05-03", "2027-05-17", "2027-05-30"], "fee": 640, "refundable": false, "delay": 0.5},
  "kennel": {"dates": ["2027-04-24", "2027-05-10", "2027-05-18", "2027-05-31"], "fee": 15, "delay": 0.2}
}
