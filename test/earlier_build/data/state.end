
623967553 33599 47 2 5810
