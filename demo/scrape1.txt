# TYPE invoices_total counter
invoices_total{user="ann"} 5
invoices_total{user="bo"} 7
invoices_total{user="cy"} 2
