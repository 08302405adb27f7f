{"title":"The Salt Road","terms":{"currency":"usd","minimum_booking":180,"overtime_step":15,"overtime_percent":150,"break_after":50,"break_length":10,"breaks_are_paid":true,"calls_are_staggered":true,"room_rate":425.00,"room_minimum":180},"instruments":[{"id":1,"name":"Flute","family":"woodwind","rate":118.40,"players":[]},{"id":2,"name":"Oboe","family":"woodwind","rate":118.40,"players":[]},{"id":3,"name":"Clarinet","family":"woodwind","rate":118.40,"players":[]},{"id":4,"name":"Bassoon","family":"woodwind","rate":118.40,"players":[]},{"id":5,"name":"Horn","family":"brass","rate":124.75,"players":[]},{"id":6,"name":"Trumpet","family":"brass","rate":124.75,"players":[]},{"id":7,"name":"Trombone","family":"brass","rate":124.75,"players":[]},{"id":8,"name":"Tuba","family":"brass","rate":124.75,"players":[]},{"id":9,"name":"Timpani","family":"percussion","rate":132.00,"players":[]},{"id":10,"name":"Percussion","family":"percussion","rate":132.00,"players":[]},{"id":11,"name":"Harp","family":"keys","rate":141.25,"players":[]},{"id":12,"name":"Piano","family":"keys","rate":136.50,"players":[]},{"id":13,"name":"Singer","family":"voices","rate":96.00,"players":[]},{"id":14,"name":"Violin","family":"strings","rate":108.65,"players":[]},{"id":15,"name":"Viola","family":"strings","rate":108.65,"players":[]},{"id":16,"name":"Cello","family":"strings","rate":108.65,"players":[]},{"id":17,"name":"Bass","family":"strings","rate":112.90,"players":[]}],"sessions":[{"id":18,"name":"Orchestra","date":"2027-03-15","start":540,"length":240,"is_locked":false},{"id":28,"name":"Strings","date":"2027-03-15","start":840,"length":240,"is_locked":false},{"id":39,"name":"Chamber","date":"2027-03-16","start":600,"length":240,"is_locked":false},{"id":50,"name":"Finale","date":"2027-03-18","start":600,"length":240,"is_locked":false}],"cues":[{"id":19,"slate":"1m1","title":"Main Title","minutes":30,"needs":[[1,2],[2,2],[3,2],[4,2],[5,4],[6,3],[7,3],[8,1],[9,1],[10,2],[14,14],[15,6],[16,5],[17,3],[11,1]],"parts_ready":"2027-03-12","session":18,"is_pinned":false},{"id":20,"slate":"1m4","title":"Leaving Harbor","minutes":20,"needs":[[1,2],[2,2],[3,2],[4,2],[5,4],[14,14],[15,6],[16,5],[17,3]],"parts_ready":"2027-03-12","session":18,"is_pinned":false},{"id":21,"slate":"2m1","title":"Open Water","minutes":20,"needs":[[1,2],[2,2],[3,2],[4,2],[14,14],[15,6],[16,5],[17,3],[11,1]],"parts_ready":"2027-03-12","session":18,"is_pinned":false},{"id":22,"slate":"2m5","title":"The Squall","minutes":25,"needs":[[1,2],[2,2],[3,2],[4,2],[5,4],[6,3],[7,3],[8,1],[9,1],[10,2],[14,14],[15,6],[16,5],[17,3]],"parts_ready":"2027-03-12","session":18,"is_pinned":false},{"id":23,"slate":"3m2","title":"Counting the Days","minutes":15,"needs":[[14,8],[15,4],[16,3],[17,1]],"parts_ready":"2027-03-12","session":18,"is_pinned":false},{"id":24,"slate":"3m6","title":"Landfall","minutes":20,"needs":[[1,2],[2,2],[3,2],[4,2],[5,4],[14,14],[15,6],[16,5],[17,3]],"parts_ready":"2027-03-12","session":18,"is_pinned":false},{"id":25,"slate":"4m1","title":"The Salt Flats","minutes":15,"needs":[[1,1],[2,1],[3,1],[14,14],[15,6],[16,5],[17,3]],"parts_ready":"2027-03-12","session":18,"is_pinned":false},{"id":26,"slate":"4m4","title":"Caravan","minutes":20,"needs":[[1,2],[2,2],[3,2],[4,2],[9,1],[10,2],[14,14],[15,6],[16,5],[17,3]],"parts_ready":"2027-03-12","session":18,"is_pinned":false},{"id":27,"slate":"4m7","title":"Ambush","minutes":20,"needs":[[5,4],[6,3],[7,3],[8,1],[9,1],[10,2],[15,6],[16,5],[17,3]],"parts_ready":"2027-03-12","session":18,"is_pinned":false},{"id":29,"slate":"1m2","title":"Ines at the Window","minutes":20,"needs":[[14,14],[15,6],[16,5],[17,3],[11,1]],"parts_ready":"2027-03-12","session":28,"is_pinned":false},{"id":30,"slate":"1m5","title":"What Father Owed","minutes":15,"needs":[[15,6],[16,5],[17,3]],"parts_ready":"2027-03-12","session":28,"is_pinned":false},{"id":31,"slate":"2m2","title":"Night Watch","minutes":15,"needs":[[14,8],[15,4],[16,3],[17,1]],"parts_ready":"2027-03-12","session":28,"is_pinned":false},{"id":32,"slate":"2m3","title":"A Sail!","minutes":6,"needs":[[5,4],[6,3],[7,3],[8,1],[14,14],[15,6],[16,5],[17,3]],"parts_ready":"2027-03-12","session":28,"is_pinned":false},{"id":33,"slate":"2m6","title":"After the Storm","minutes":20,"needs":[[14,14],[15,6],[16,5],[17,3]],"parts_ready":"2027-03-12","session":28,"is_pinned":false},{"id":34,"slate":"3m1","title":"Becalmed","minutes":15,"needs":[[14,8],[15,4],[16,3],[17,1],[11,1]],"parts_ready":"2027-03-12","session":28,"is_pinned":false},{"id":35,"slate":"3m4","title":"The Last Barrel","minutes":15,"needs":[[15,6],[16,5],[17,3]],"parts_ready":"2027-03-12","session":28,"is_pinned":false},{"id":36,"slate":"4m2","title":"Mirage","minutes":20,"needs":[[14,14],[15,6],[16,5],[17,3],[11,1]],"parts_ready":"2027-03-12","session":28,"is_pinned":false},{"id":37,"slate":"5m2","title":"Tomas Falls","minutes":20,"needs":[[14,14],[15,6],[16,5],[17,3]],"parts_ready":"2027-03-16","session":28,"is_pinned":false},{"id":38,"slate":"5m4","title":"The Long Walk","minutes":15,"needs":[[14,14],[15,6],[16,5],[17,3]],"parts_ready":"2027-03-12","session":28,"is_pinned":false},{"id":40,"slate":"1m3","title":"The Letter","minutes":15,"needs":[[12,1],[14,2],[15,1],[16,1]],"parts_ready":"2027-03-12","session":39,"is_pinned":false},{"id":41,"slate":"1m6","title":"Market Day","minutes":20,"needs":[[1,1],[2,1],[3,1],[14,2],[15,1],[16,1]],"parts_ready":"2027-03-12","session":39,"is_pinned":false},{"id":42,"slate":"2m4","title":"Cards Below Deck","minutes":15,"needs":[[1,1],[2,1],[3,1],[12,1]],"parts_ready":"2027-03-12","session":39,"is_pinned":false},{"id":43,"slate":"3m3","title":"Lullaby","minutes":15,"needs":[[12,1]],"parts_ready":"2027-03-12","session":39,"is_pinned":false},{"id":44,"slate":"3m5","title":"A Gull","minutes":10,"needs":[[1,1],[2,1],[3,1]],"parts_ready":"2027-03-12","session":39,"is_pinned":false},{"id":45,"slate":"4m3","title":"The Well","minutes":15,"needs":[[14,2],[15,1],[16,1]],"parts_ready":"2027-03-12","session":39,"is_pinned":false},{"id":46,"slate":"4m5","title":"Voices in the Dunes","minutes":8,"needs":[[13,12],[12,1]],"parts_ready":"2027-03-16","session":39,"is_pinned":false},{"id":47,"slate":"4m6","title":"Tea with the Governor","minutes":20,"needs":[[12,1],[14,2],[15,1],[16,1]],"parts_ready":"2027-03-12","session":39,"is_pinned":false},{"id":48,"slate":"5m1","title":"The Letter, Again","minutes":15,"needs":[[12,1],[14,2],[15,1],[16,1]],"parts_ready":"2027-03-15","session":39,"is_pinned":false},{"id":49,"slate":"6m2","title":"Forgiven","minutes":15,"needs":[[1,1],[2,1],[3,1],[14,2],[15,1],[16,1]],"parts_ready":"2027-03-16","session":39,"is_pinned":false},{"id":51,"slate":"5m3","title":"The White City","minutes":25,"needs":[[1,2],[2,2],[3,2],[4,2],[5,4],[6,3],[7,3],[8,1],[9,1],[10,2],[14,14],[15,6],[16,5],[17,3],[13,12]],"parts_ready":"2027-03-17","session":50,"is_pinned":false},{"id":52,"slate":"5m5","title":"At the Gates","minutes":15,"needs":[[5,4],[6,3],[7,3],[8,1],[9,1],[10,2],[14,14],[15,6],[16,5],[17,3]],"parts_ready":"2027-03-17","session":50,"is_pinned":false},{"id":53,"slate":"5m6","title":"The Weighing","minutes":10,"needs":[[15,6],[16,5],[17,3],[13,12]],"parts_ready":"2027-03-16","session":50,"is_pinned":false},{"id":54,"slate":"5m7","title":"Escape by Night","minutes":20,"needs":[[1,2],[2,2],[3,2],[4,2],[5,4],[6,3],[7,3],[8,1],[9,1],[10,2],[14,14],[15,6],[16,5],[17,3]],"parts_ready":"2027-03-17","session":50,"is_pinned":false},{"id":55,"slate":"6m1","title":"The Tide Turns","minutes":15,"needs":[[1,2],[2,2],[3,2],[4,2],[5,4],[14,14],[15,6],[16,5],[17,3]],"parts_ready":"2027-03-17","session":50,"is_pinned":false},{"id":56,"slate":"6m3","title":"Burial at Sea","minutes":15,"needs":[[14,14],[15,6],[16,5],[17,3],[13,12]],"parts_ready":"2027-03-17","session":50,"is_pinned":false},{"id":57,"slate":"6m4","title":"Homeward","minutes":15,"needs":[[1,2],[2,2],[3,2],[4,2],[14,14],[15,6],[16,5],[17,3]],"parts_ready":"2027-03-17","session":50,"is_pinned":false},{"id":58,"slate":"6m6","title":"The Salt Road","minutes":20,"needs":[[1,2],[2,2],[3,2],[4,2],[5,4],[6,3],[7,3],[8,1],[9,1],[10,2],[14,14],[15,6],[16,5],[17,3],[13,12]],"parts_ready":"2027-03-18","session":50,"is_pinned":false},{"id":59,"slate":"6m7","title":"End Credits","minutes":20,"needs":[[1,2],[2,2],[3,2],[4,2],[5,4],[6,3],[7,3],[8,1],[9,1],[10,2],[14,14],[15,6],[16,5],[17,3]],"parts_ready":"2027-03-18","session":50,"is_pinned":false},{"id":60,"slate":"3m7","title":"First Footprints","minutes":10,"needs":[[14,8],[15,4],[16,3],[17,1],[11,1]],"parts_ready":"2027-03-12","is_pinned":false},{"id":61,"slate":"6m5","title":"Ines Comes Home","minutes":15,"needs":[[14,14],[15,6],[16,5],[17,3],[12,1]],"is_pinned":false}]}
