{"title":"Test","terms":{"currency":"usd","minimum_booking":180,"overtime_step":15,"overtime_percent":150,"break_after":50,"break_length":10,"breaks_are_paid":true,"calls_are_staggered":true,"room_rate":425.00,"room_minimum":180,"first_double":50,"further_double":20,"on_cost_percent":21.35},"instruments":[{"id":1,"name":"Horn","family":"brass","rate":100.01,"players":["Ana"],"premium":25,"cartage":12.50,"doubles":[{"id":1,"name":"Wagner tuba"},{"id":2,"name":"Alphorn"}]},{"id":2,"name":"Violin","family":"strings","rate":60.00,"players":[],"premium":0,"cartage":0.00,"doubles":[]}],"sessions":[{"id":10,"name":"Session 10","date":"2027-03-08","start":600,"length":240,"is_locked":false},{"id":20,"name":"Session 20","date":"2027-03-09","start":600,"length":240,"is_locked":false}],"cues":[{"id":1,"slate":"","title":"Cue 1","minutes":40,"needs":[[1,4],[2,2]],"parts_ready":"2027-03-01","session":10,"is_pinned":false,"doublings":[]},{"id":2,"slate":"","title":"Cue 2","minutes":30,"needs":[[1,2]],"parts_ready":"2027-03-01","session":10,"is_pinned":false,"doublings":[{"instrument":1,"double":1,"chair":2}]},{"id":4,"slate":"","title":"Cue 4","minutes":5,"needs":[[1,4]],"parts_ready":"2027-03-01","session":20,"is_pinned":false,"doublings":[]},{"id":5,"slate":"","title":"Cue 5","minutes":20,"needs":[[2,3]],"parts_ready":"2027-03-09","session":20,"is_pinned":false,"doublings":[]},{"id":6,"slate":"","title":"Cue 6","minutes":10,"needs":[[2,1]],"parts_ready":"2027-03-01","is_pinned":false,"doublings":[]},{"id":7,"slate":"","title":"Cue 7","minutes":110,"needs":[[1,1]],"parts_ready":"2027-03-01","session":10,"is_pinned":false,"doublings":[]}]}
