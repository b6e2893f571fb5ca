[
  {
    "score": {"id": "066465f035d8184b663ab897dbfd9542", "title": "Quartet", "revision": 4, "bars": 32, "staves": [{"number": 1, "name": "Flute"}, {"number": 2, "name": "Oboe"}, {"number": 3, "name": "Right hand"}, {"number": 4, "name": "Left hand"}], "parts": [{"number": 1, "name": "Flute", "staves": [1], "unclosed_corrections": 0, "agreed": {"revision": 4, "by": "pia", "at": "2027-01-06T12:34:04.803Z"}}, {"number": 2, "name": "Oboe", "staves": [2], "unclosed_corrections": 1, "agreed": null}, {"number": 3, "name": "Piano", "staves": [3, 4], "unclosed_corrections": 0, "agreed": null}, {"number": 4, "name": "Winds", "staves": [1, 2], "unclosed_corrections": 1, "agreed": null}], "released": null},
    "corrections": [
      {"id": "066465f035dc006dc0231f5f0fd6c7d7", "revision": 4, "status": "resolved", "staff": 2, "bars": [{"first": 4, "last": 6}], "deleted_bars": 0, "text": "Add a slur", "raised": {"revision": 2, "by": "pia", "at": "2027-01-06T12:34:04.800Z"}, "original_bars": {"first": 4, "last": 6}}
    ],
    "history": [
      {"revision": 1, "by": "ada", "at": "2027-01-06T12:34:04.799Z", "change": {"type": "created", "bars": 32}, "canceled_agreements": []},
      {"revision": 2, "by": "pia", "at": "2027-01-06T12:34:04.800Z", "change": {"type": "raised", "correction": "066465f035dc006dc0231f5f0fd6c7d7", "staff": 2, "bars": {"first": 4, "last": 6}}, "canceled_agreements": []},
      {"revision": 3, "by": "eno", "at": "2027-01-06T12:34:04.802Z", "change": {"type": "resolved", "correction": "066465f035dc006dc0231f5f0fd6c7d7"}, "canceled_agreements": []},
      {"revision": 4, "by": "pia", "at": "2027-01-06T12:34:04.803Z", "change": {"type": "agreed", "part": 1}, "canceled_agreements": []}
    ]
  },
  {
    "score": {"id": "066465f035f370c4aaecd6a67f3bc371", "title": "Sonata", "revision": 8, "bars": 31, "staves": [{"number": 1, "name": "Flute"}, {"number": 2, "name": "Oboe"}, {"number": 3, "name": "Right hand"}, {"number": 4, "name": "Left hand"}], "parts": [{"number": 1, "name": "Flute", "staves": [1], "unclosed_corrections": 0, "agreed": {"revision": 8, "by": "pia", "at": "2027-01-06T12:34:04.813Z"}}, {"number": 2, "name": "Oboe", "staves": [2], "unclosed_corrections": 0, "agreed": null}, {"number": 3, "name": "Piano", "staves": [3, 4], "unclosed_corrections": 2, "agreed": null}, {"number": 4, "name": "Winds", "staves": [1, 2], "unclosed_corrections": 0, "agreed": null}], "released": null},
    "corrections": [
      {"id": "066465f035f7589e291c9f9e177a39b8", "revision": 8, "status": "closed", "staff": 1, "bars": [{"first": 4, "last": 5}], "deleted_bars": 1, "text": "Add a slur", "raised": {"revision": 2, "by": "pia", "at": "2027-01-06T12:34:04.807Z"}, "original_bars": {"first": 4, "last": 6}},
      {"id": "066465f035fb409439d87bad76979eb0", "revision": 8, "status": "open", "staff": 3, "bars": [{"first": 4, "last": 5}], "deleted_bars": 1, "text": "Add a slur", "raised": {"revision": 3, "by": "pia", "at": "2027-01-06T12:34:04.808Z"}, "original_bars": {"first": 4, "last": 6}},
      {"id": "066465f035ff282e2b207ec51fef8d06", "revision": 8, "status": "open", "staff": 4, "bars": [{"first": 4, "last": 5}], "deleted_bars": 1, "text": "Add a slur", "raised": {"revision": 4, "by": "pia", "at": "2027-01-06T12:34:04.809Z"}, "original_bars": {"first": 4, "last": 6}}
    ],
    "history": [
      {"revision": 1, "by": "ada", "at": "2027-01-06T12:34:04.806Z", "change": {"type": "created", "bars": 32}, "canceled_agreements": []},
      {"revision": 2, "by": "pia", "at": "2027-01-06T12:34:04.807Z", "change": {"type": "raised", "correction": "066465f035f7589e291c9f9e177a39b8", "staff": 1, "bars": {"first": 4, "last": 6}}, "canceled_agreements": []},
      {"revision": 3, "by": "pia", "at": "2027-01-06T12:34:04.808Z", "change": {"type": "raised", "correction": "066465f035fb409439d87bad76979eb0", "staff": 3, "bars": {"first": 4, "last": 6}}, "canceled_agreements": []},
      {"revision": 4, "by": "pia", "at": "2027-01-06T12:34:04.809Z", "change": {"type": "raised", "correction": "066465f035ff282e2b207ec51fef8d06", "staff": 4, "bars": {"first": 4, "last": 6}}, "canceled_agreements": []},
      {"revision": 5, "by": "eno", "at": "2027-01-06T12:34:04.810Z", "change": {"type": "resolved", "correction": "066465f035f7589e291c9f9e177a39b8", "note": "Slur added"}, "canceled_agreements": []},
      {"revision": 6, "by": "pia", "at": "2027-01-06T12:34:04.811Z", "change": {"type": "closed", "correction": "066465f035f7589e291c9f9e177a39b8"}, "canceled_agreements": []},
      {"revision": 7, "by": "eno", "at": "2027-01-06T12:34:04.812Z", "change": {"type": "bars_deleted", "first": 4, "last": 4}, "canceled_agreements": []},
      {"revision": 8, "by": "pia", "at": "2027-01-06T12:34:04.813Z", "change": {"type": "agreed", "part": 1}, "canceled_agreements": []}
    ]
  }
]
