{
  "owner": "no template reads this",
  "hosts": [
    {"name": "alpha", "port": 8080},
    {"name": "beta", "port": 8080, "is_draining": true},
    {"name": "gamma"}
  ]
}
