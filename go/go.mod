module metrics/reducer

go 1.24
