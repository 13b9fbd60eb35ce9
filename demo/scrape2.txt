# TYPE invoices_total counter
invoices_total{user="ann"} 6
invoices_total{user="di"} 1
