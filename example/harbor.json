{
  "trip": {
    "name": "Harbor day",
    "rules": {
      "kinds": {"visit": "yearly", "coach": "yearly", "water": "slip"},
      "leeway": {"teacher": "any_change", "cost": {"rise": 2.00}, "back": {"minutes": 30}},
      "date_leeway_days": 0
    },
    "earlier": [
      {"id": "letter 1", "issued": "2026-11-02", "activities": [
        {"id": "museum", "kinds": ["visit", "coach"], "date": "2026-11-20",
         "details": {"cost": "4.00", "teacher": "Ms Hill"}},
        {"id": "boat", "kinds": ["water"], "date": "2026-11-20",
         "details": {"vessel": "ferry", "back": "15:00"}}
      ]}
    ],
    "current": {"id": "letter 2", "issued": "2026-11-12", "activities": [
      {"id": "museum", "kinds": ["visit", "coach"], "date": "2026-11-20",
       "details": {"cost": "5.50", "teacher": "Mr Shah"}},
      {"id": "boat", "kinds": ["water"], "date": "2026-11-20",
       "details": {"vessel": "open launch", "back": "15:20"}}
    ]}
  },
  "pupils": [
    {"id": "Ada Okafor", "family": "Okafor",
     "signers": [{"name": "Ngozi Okafor", "authority": [{"from": "2020-09-01"}]}],
     "papers": [
       {"id": "s1", "signer": "Ngozi Okafor", "signed": "2026-11-03",
        "says": {"type": "slip", "plan": "letter 1", "yes": ["museum", "boat"]}}
     ]},
    {"id": "Ben Okafor", "family": "Okafor",
     "signers": [{"name": "Ngozi Okafor", "authority": [{"from": "2022-09-01"}]}],
     "papers": [
       {"id": "s2", "signer": "Grandpa Joe", "signed": "2026-11-13",
        "says": {"type": "slip", "plan": "letter 2", "yes": ["museum", "boat"]}}
     ]},
    {"id": "Cleo Marsh", "family": "Marsh",
     "signers": [
       {"name": "Dana Marsh", "authority": [{"from": "2021-09-01"}]},
       {"name": "Eli Marsh", "authority": [{"from": "2021-09-01"}]}
     ],
     "papers": [
       {"id": "n1", "signer": "Eli Marsh", "signed": "2026-06-15",
        "says": {"type": "refusal", "of": {"kinds": ["coach"]}}},
       {"id": "y1", "signer": "Dana Marsh", "signed": "2026-09-01",
        "says": {"type": "yearly", "kinds": ["visit", "coach"],
                 "from": "2026-09-01", "until": "2027-07-31"}},
       {"id": "s3", "signer": "Dana Marsh", "signed": "2026-11-13",
        "says": {"type": "slip", "plan": "letter 2", "yes": ["boat"]}}
     ]},
    {"id": "Dev Rao", "family": "Rao",
     "signers": [
       {"name": "Mina Rao", "authority": [{"from": "2021-09-01"}]},
       {"name": "Pat Lund", "authority": [{"from": "2026-08-01", "until": "2026-10-31",
                                           "only": ["visit", "coach"]}]}
     ],
     "papers": [
       {"id": "y2", "signer": "Pat Lund", "signed": "2026-09-02",
        "says": {"type": "yearly", "kinds": ["visit", "coach"],
                 "from": "2026-09-01", "until": "2027-07-31"}},
       {"id": "n2", "signer": "Mina Rao", "signed": "2026-11-04",
        "says": {"type": "refusal", "of": "everything", "until": "2026-11-30"}},
       {"id": "n3", "signer": "Mina Rao", "signed": "2026-11-09",
        "says": {"type": "withdrawal", "refusal": "n2"}},
       {"id": "n4", "signer": "Pat Lund", "signed": "2026-11-10",
        "says": {"type": "refusal", "of": {"activities": ["boat"]}}}
     ]}
  ]
}
