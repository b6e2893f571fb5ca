{
  "score": {"id": "066468e49387506d3e7ca6c79fc32a2f", "title": "Quartet", "revision": 3, "bars": 32, "staves": [{"number": 1, "name": "Flute"}, {"number": 2, "name": "Oboe"}, {"number": 3, "name": "Right hand"}, {"number": 4, "name": "Left hand"}], "parts": [{"number": 1, "name": "Flute", "staves": [1], "unclosed_corrections": 1, "agreed": null}, {"number": 2, "name": "Oboe", "staves": [2], "unclosed_corrections": 1, "agreed": null}, {"number": 3, "name": "Piano", "staves": [3, 4], "unclosed_corrections": 0, "agreed": null}, {"number": 4, "name": "Winds", "staves": [1, 2], "unclosed_corrections": 1, "agreed": null}], "released": null},
  "corrections": [
    {"id": "066468e49393080d90fe11b4f889d6c3", "revision": 3, "status": "open", "staff": 1, "staves": [{"staff": 1, "status": "resolved"}, {"staff": 2, "status": "open"}], "bars": [{"first": 4, "last": 6}], "deleted_bars": 0, "text": "f should be p", "raised": {"revision": 2, "by": "pia", "at": "2027-01-06T16:05:34.517Z"}, "original_bars": {"first": 4, "last": 6}}
  ],
  "history": [
    {"revision": 1, "by": "ada", "at": "2027-01-06T16:05:34.514Z", "change": {"type": "created", "bars": 32}, "canceled_agreements": []},
    {"revision": 2, "by": "pia", "at": "2027-01-06T16:05:34.517Z", "change": {"type": "raised", "correction": "066468e49393080d90fe11b4f889d6c3", "staff": 1, "staves": [1, 2], "bars": {"first": 4, "last": 6}}, "canceled_agreements": []},
    {"revision": 3, "by": "eno", "at": "2027-01-06T16:05:34.520Z", "change": {"type": "resolved", "correction": "066468e49393080d90fe11b4f889d6c3", "staves": [1]}, "canceled_agreements": []}
  ]
}
