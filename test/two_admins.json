{
  "score": {"id": "066464d61ef460ec07b7c517d12c01f3", "title": "Air", "revision": 3, "bars": 32, "staves": [{"number": 1, "name": "Flute"}], "parts": [{"number": 1, "name": "Flute", "staves": [1], "unclosed_corrections": 0, "agreed": {"revision": 2, "by": "pia", "at": "2027-01-06T11:15:12.124Z"}}], "released": {"revision": 3, "by": "ada", "at": "2027-01-06T11:15:12.125Z"}},
  "corrections": [],
  "history": [
    {"revision": 1, "by": "ada", "at": "2027-01-06T11:15:12.124Z", "change": {"type": "created", "bars": 32}, "canceled_agreements": []},
    {"revision": 2, "by": "pia", "at": "2027-01-06T11:15:12.124Z", "change": {"type": "agreed", "part": 1}, "canceled_agreements": []},
    {"revision": 3, "by": "ada", "at": "2027-01-06T11:15:12.125Z", "change": {"type": "released"}, "canceled_agreements": []}
  ]
}
