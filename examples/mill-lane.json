{"lane":[{"x":0,"y":0},{"x":1,"y":0},{"x":2,"y":0},{"x":3,"y":0},{"x":4,"y":0},{"x":5,"y":0},{"x":6,"y":0},{"x":7,"y":0},{"x":8,"y":0},{"x":8,"y":-1},{"x":8,"y":-2},{"x":8,"y":-3},{"x":8,"y":-4},{"x":8,"y":-5},{"x":9,"y":-5},{"x":10,"y":-5},{"x":11,"y":-5},{"x":12,"y":-5},{"x":13,"y":-5},{"x":14,"y":-5},{"x":15,"y":-5},{"x":16,"y":-5},{"x":17,"y":-5},{"x":17,"y":-4},{"x":17,"y":-3},{"x":17,"y":-2},{"x":17,"y":-1},{"x":17,"y":0},{"x":17,"y":1},{"x":17,"y":2},{"x":17,"y":3},{"x":17,"y":4},{"x":17,"y":5},{"x":18,"y":5},{"x":19,"y":5},{"x":20,"y":5},{"x":21,"y":5},{"x":22,"y":5},{"x":23,"y":5},{"x":24,"y":5},{"x":25,"y":5},{"x":25,"y":4},{"x":25,"y":3},{"x":25,"y":2},{"x":25,"y":1},{"x":25,"y":0},{"x":25,"y":-1},{"x":25,"y":-2},{"x":25,"y":-3},{"x":26,"y":-3},{"x":27,"y":-3},{"x":28,"y":-3},{"x":29,"y":-3},{"x":30,"y":-3},{"x":31,"y":-3},{"x":32,"y":-3},{"x":33,"y":-3},{"x":34,"y":-3},{"x":34,"y":-2},{"x":34,"y":-1},{"x":34,"y":0},{"x":34,"y":1},{"x":34,"y":2}],"hedges":[{"x":1,"y":-1},{"x":1,"y":1},{"x":2,"y":-1},{"x":2,"y":1},{"x":3,"y":-1},{"x":3,"y":1},{"x":4,"y":-1},{"x":4,"y":1},{"x":5,"y":-1},{"x":5,"y":1},{"x":6,"y":-1},{"x":6,"y":1},{"x":7,"y":-1},{"x":7,"y":1},{"x":8,"y":1},{"x":9,"y":-1},{"x":9,"y":0},{"x":9,"y":1},{"x":7,"y":-2},{"x":9,"y":-2},{"x":7,"y":-3},{"x":9,"y":-3},{"x":9,"y":-4},{"x":7,"y":-5},{"x":7,"y":-6},{"x":8,"y":-6},{"x":9,"y":-6},{"x":10,"y":-6},{"x":10,"y":-4},{"x":11,"y":-6},{"x":11,"y":-4},{"x":12,"y":-6},{"x":12,"y":-4},{"x":13,"y":-6},{"x":13,"y":-4},{"x":14,"y":-6},{"x":14,"y":-4},{"x":15,"y":-6},{"x":15,"y":-4},{"x":16,"y":-6},{"x":16,"y":-4},{"x":17,"y":-6},{"x":18,"y":-6},{"x":18,"y":-5},{"x":18,"y":-4},{"x":16,"y":-3},{"x":18,"y":-3},{"x":16,"y":-2},{"x":18,"y":-2},{"x":16,"y":-1},{"x":18,"y":-1},{"x":16,"y":0},{"x":18,"y":0},{"x":16,"y":1},{"x":16,"y":2},{"x":18,"y":2},{"x":16,"y":3},{"x":18,"y":3},{"x":16,"y":4},{"x":18,"y":4},{"x":16,"y":5},{"x":16,"y":6},{"x":17,"y":6},{"x":18,"y":6},{"x":19,"y":4},{"x":19,"y":6},{"x":20,"y":4},{"x":20,"y":6},{"x":21,"y":4},{"x":21,"y":6},{"x":22,"y":4},{"x":22,"y":6},{"x":23,"y":4},{"x":23,"y":6},{"x":24,"y":4},{"x":24,"y":6},{"x":25,"y":6},{"x":26,"y":4},{"x":26,"y":5},{"x":26,"y":6},{"x":24,"y":3},{"x":26,"y":3},{"x":24,"y":2},{"x":26,"y":2},{"x":24,"y":1},{"x":26,"y":1},{"x":24,"y":0},{"x":26,"y":0},{"x":24,"y":-1},{"x":26,"y":-1},{"x":24,"y":-2},{"x":26,"y":-2},{"x":24,"y":-3},{"x":24,"y":-4},{"x":25,"y":-4},{"x":26,"y":-4},{"x":27,"y":-4},{"x":27,"y":-2},{"x":28,"y":-4},{"x":28,"y":-2},{"x":29,"y":-4},{"x":29,"y":-2},{"x":30,"y":-2},{"x":31,"y":-4},{"x":31,"y":-2},{"x":32,"y":-4},{"x":32,"y":-2},{"x":33,"y":-4},{"x":33,"y":-2},{"x":34,"y":-4},{"x":35,"y":-4},{"x":35,"y":-3},{"x":35,"y":-2},{"x":33,"y":-1},{"x":35,"y":-1},{"x":33,"y":0},{"x":35,"y":0},{"x":33,"y":1},{"x":35,"y":1},{"x":33,"y":2},{"x":35,"y":2},{"x":33,"y":3}],"trims":[],"buildings":[{"x":30,"y":-6},{"x":5,"y":-4},{"x":33,"y":4},{"x":35,"y":3},{"x":34,"y":4},{"x":35,"y":4},{"x":35,"y":5},{"x":34,"y":5},{"x":33,"y":5},{"x":30,"y":-5},{"x":31,"y":-5},{"x":31,"y":-6},{"x":6,"y":-4},{"x":6,"y":-5},{"x":5,"y":-5},{"x":19,"y":1},{"x":20,"y":1},{"x":20,"y":0},{"x":19,"y":0}],"households":[{"name":"Dunn","driveway":{"x":34,"y":3},"vehicle":12},{"name":"Cole","driveway":{"x":30,"y":-4},"vehicle":10},{"name":"Ames","driveway":{"x":7,"y":-4},"vehicle":5},{"name":"Bell","driveway":{"x":18,"y":1},"vehicle":7}],"turnouts":[],"prices":{"turnout_per_meter":300.00,"trim_per_square":60.00}}
