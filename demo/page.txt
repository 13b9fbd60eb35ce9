# HELP http_requests_total Requests served.
# TYPE http_requests_total counter
http_requests_total{tenant="acme",code="200",user="ann"} 1.204e+06
http_requests_total{tenant="acme",code="200",user="bo"} 17
http_requests_total{tenant="acme",code="500",user="ann"} 3
http_requests_total{tenant="zeta",code="200",user="cy"} 250
http_requests_total{tenant="zeta",code="200",user="di"} 50
# TYPE request_seconds histogram
request_seconds_bucket{user="ann",le="0.5"} 8
request_seconds_bucket{user="ann",le="+Inf"} 9
request_seconds_sum{user="ann"} 2.1
request_seconds_count{user="ann"} 9
request_seconds_bucket{user="bo",le="0.5"} 1
request_seconds_bucket{user="bo",le="+Inf"} 3
request_seconds_sum{user="bo"} 4.2
request_seconds_count{user="bo"} 3
# TYPE queue_depth gauge
queue_depth{worker="1"} 4
queue_depth{worker="2"} 6
# TYPE cache_hit_ratio gauge
cache_hit_ratio{worker="1"} 0.9
cache_hit_ratio{worker="2"} 0.4
# TYPE invoices_total counter
invoices_total{tenant="acme"} 12
invoices_total{tenant="mono"} 1
invoices_total{tenant="zeta"} 7
# TYPE up gauge
up 1
