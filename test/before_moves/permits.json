{"permits":[
{"id":"06646359abfb18e36f2b6010824e266d","status":"scheduled","verdict":"needs_one_approver","crane_id":"06646359abef60f72b48bd063cbc78a1","starts_at":"2027-03-01T12:00:00.000Z","ends_at":"2027-03-01T13:00:00.000Z","radius_m":12.500,"object_kg":1000,"rigging_kg":200,"load_kg":1200,"table_version":1,"capacity_kg":4000,"second_approver_percent":80,"requested":{"by":"pat","at":"2027-01-06T09:28:49.247Z"},"approvals_needed":1,"approvals":[{"by":"ann","at":"2027-01-06T09:28:49.248Z"}]},
{"id":"06646359abf7302a4782bad4fb69a668","status":"pending","verdict":"needs_one_approver","crane_id":"06646359abef60f72b48bd063cbc78a1","starts_at":"2027-03-01T08:00:00.000Z","ends_at":"2027-03-01T09:00:00.000Z","radius_m":12.500,"object_kg":1000,"rigging_kg":200,"load_kg":1200,"table_version":1,"capacity_kg":4000,"second_approver_percent":80,"requested":{"by":"pat","at":"2027-01-06T09:28:49.246Z"},"approvals_needed":1,"approvals":[]}
]}
