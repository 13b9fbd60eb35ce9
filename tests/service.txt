# HELP http_requests_total Requests served, by "path".\nA second line, with a \\.
# TYPE http_requests_total counter
http_requests_total{tenant="acme",path="/",code="200",user="ann"} 1.204e+06 1700000000000
http_requests_total{tenant="acme",path="/",code="200",user="bo"} 9007199254740993 1700000000500
http_requests_total{tenant="acme",path="/",code="500",user="ann"} 3
http_requests_total{tenant="acme ",path="C:\\x \"y\"\n",code="200",user="cy"} 0.25
http_requests_total{tenant="zéta",path="/a,b={c}",code="200",user="di",} 250
http_requests_total{tenant="zéta",path="/a,b={c}",code="200",user=""} 50
http_requests_total 7

# HELP request_seconds How long requests took.
# TYPE request_seconds histogram
request_seconds_bucket{tenant="acme",user="ann",le="0.005"} 2
request_seconds_bucket{tenant="acme",user="ann",le="1"} 8
request_seconds_bucket{tenant="acme",user="ann",le="+Inf"} 9
request_seconds_sum{tenant="acme",user="ann"} 2.1
request_seconds_count{tenant="acme",user="ann"} 9
request_seconds_bucket{tenant="acme",user="bo",le="5e-3"} 0
request_seconds_bucket{tenant="acme",user="bo",le="1.0"} 1
request_seconds_bucket{tenant="acme",user="bo",le="+Inf"} 3
request_seconds_sum{tenant="acme",user="bo"} 4.2000000000000002
request_seconds_count{tenant="acme",user="bo"} 3
request_seconds_bucket{tenant="zéta",user="di",le="10"} 4
request_seconds_bucket{tenant="zéta",user="di",le="+Inf"} 4
request_seconds_sum{tenant="zéta",user="di"} 17
request_seconds_count{tenant="zéta",user="di"} 4
# TYPE gc_pause_seconds summary
gc_pause_seconds{worker="1",quantile="0.5"} 4.2e-05
gc_pause_seconds{worker="1",quantile="0.99"} NaN
gc_pause_seconds_sum{worker="1"} 0.0031
gc_pause_seconds_count{worker="1"} 41
gc_pause_seconds{worker="2",quantile="0.5"} 3.9e-05
gc_pause_seconds{worker="2",quantile="0.99"} 0.00012
gc_pause_seconds_sum{worker="2"} 0.0027
gc_pause_seconds_count{worker="2"} 38
# Queues and caches.
# TYPE queue_depth gauge
queue_depth{tenant="acme",worker="1"} 4
queue_depth{tenant="acme",worker="2"} -6
queue_depth { tenant = "zéta" , worker = "1" }	+Inf
# TYPE cache_hit_ratio gauge
cache_hit_ratio{worker="1"} 0.9
cache_hit_ratio{worker="2"} 0.4
job:errors:rate5m{job="api"} .5
up 1
