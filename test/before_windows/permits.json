{"permits":[
{"id":"06646128b89e2867fc29ac73daeb3c4f","status":"approved","verdict":"needs_one_approver","crane_id":"06646128b86390bd6c9f631cdbf9fc29","radius_m":12.500,"object_kg":1000,"rigging_kg":200,"load_kg":1200,"table_version":2,"capacity_kg":4000,"second_approver_percent":80,"requested":{"by":"pat","at":"2027-01-06T06:51:58.057Z"},"approvals_needed":1,"approvals":[{"by":"ann","at":"2027-01-06T06:51:58.058Z"}]},
{"id":"06646128b89270ed7ad1b7222d05db69","status":"pending","verdict":"needs_two_approvers","crane_id":"06646128b86390bd6c9f631cdbf9fc29","radius_m":12.500,"object_kg":3000,"rigging_kg":200,"load_kg":3200,"table_version":2,"capacity_kg":4000,"second_approver_percent":80,"requested":{"by":"pat","at":"2027-01-06T06:51:58.054Z"},"approvals_needed":2,"approvals":[{"by":"ann","at":"2027-01-06T06:51:58.055Z"}]},
{"id":"06646128b886b8d76e339280ff2f5578","status":"canceled","verdict":"needs_one_approver","crane_id":"06646128b86390bd6c9f631cdbf9fc29","radius_m":12.500,"object_kg":1000,"rigging_kg":200,"load_kg":1200,"table_version":2,"capacity_kg":4000,"second_approver_percent":80,"requested":{"by":"pat","at":"2027-01-06T06:51:58.051Z"},"approvals_needed":1,"approvals":[],"canceled":{"by":"pat","at":"2027-01-06T06:51:58.052Z"}},
{"id":"06646128b87ee8d481cb7de478657da0","status":"refused","verdict":"overweight","crane_id":"06646128b86390bd6c9f631cdbf9fc29","radius_m":12.500,"object_kg":3900,"rigging_kg":200,"load_kg":4100,"table_version":2,"capacity_kg":4000,"second_approver_percent":80,"requested":{"by":"pat","at":"2027-01-06T06:51:58.049Z"},"approvals":[]},
{"id":"06646128b86b609661eeca4d8ea1e0ba","status":"superseded","verdict":"needs_one_approver","crane_id":"06646128b86390bd6c9f631cdbf9fc29","radius_m":12.500,"object_kg":1000,"rigging_kg":200,"load_kg":1200,"table_version":1,"capacity_kg":4000,"second_approver_percent":85,"requested":{"by":"pat","at":"2027-01-06T06:51:58.044Z"},"approvals_needed":1,"approvals":[{"by":"ann","at":"2027-01-06T06:51:58.046Z"}]}
]}
