module songrights

go 1.24
