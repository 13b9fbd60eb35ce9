{
  "allowance": 4,
  "removable": ["user", "worker"],
  "protected": ["tenant"],
  "families": {
    "queue_depth": {"allowance": 1, "rule": "sum"},
    "cache_hit_ratio": {"allowance": 1},
    "invoices_total": {"allowance": 2, "removable": ["*"]}
  }
}
