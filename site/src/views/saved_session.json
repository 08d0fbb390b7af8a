{"scorecards":[{"packs":[{"rulings":[{"swimmer":{"animal":"ox","lane":2,"finish":108,"sprint_from":16,"pace":281,"lunge":0,"splashes":true},"called":2},{"swimmer":{"animal":"rat","lane":3,"finish":96,"sprint_from":16,"pace":281,"lunge":428,"splashes":true},"called":1},{"swimmer":{"animal":"snake","lane":11,"finish":120,"sprint_from":16,"pace":275,"lunge":134,"splashes":false},"called":3}]},{"rulings":[{"swimmer":{"animal":"tiger","lane":4,"finish":276,"sprint_from":196,"pace":323,"lunge":0,"splashes":false},"called":4},{"swimmer":{"animal":"dragon","lane":5,"finish":300,"sprint_from":196,"pace":308,"lunge":187,"splashes":false},"called":6},{"swimmer":{"animal":"dog","lane":6,"finish":288,"sprint_from":196,"pace":303,"lunge":159,"splashes":false},"called":5}]},{"rulings":[{"swimmer":{"animal":"pig","lane":1,"finish":480,"sprint_from":376,"pace":260,"lunge":0,"splashes":true},"called":9},{"swimmer":{"animal":"horse","lane":8,"finish":468,"sprint_from":376,"pace":327,"lunge":139,"splashes":true},"called":8},{"swimmer":{"animal":"rabbit","lane":12,"finish":456,"sprint_from":376,"pace":336,"lunge":0,"splashes":true},"called":7}]},{"rulings":[{"swimmer":{"animal":"rooster","lane":7,"finish":648,"sprint_from":556,"pace":312,"lunge":0,"splashes":false},"called":11},{"swimmer":{"animal":"monkey","lane":9,"finish":660,"sprint_from":556,"pace":334,"lunge":0,"splashes":true},"called":12},{"swimmer":{"animal":"goat","lane":10,"finish":636,"sprint_from":556,"pace":313,"lunge":148,"splashes":false},"called":10}]}]},{"packs":[{"rulings":[{"swimmer":{"animal":"dog","lane":10,"finish":96,"sprint_from":16,"pace":280,"lunge":0,"splashes":false},"called":1},{"swimmer":{"animal":"rat","lane":11,"finish":112,"sprint_from":16,"pace":309,"lunge":136,"splashes":false},"called":3},{"swimmer":{"animal":"ox","lane":12,"finish":104,"sprint_from":16,"pace":309,"lunge":0,"splashes":true},"called":2}]},{"rulings":[{"swimmer":{"animal":"monkey","lane":1,"finish":284,"sprint_from":188,"pace":264,"lunge":0,"splashes":true},"called":6},{"swimmer":{"animal":"rabbit","lane":2,"finish":268,"sprint_from":188,"pace":260,"lunge":199,"splashes":true},"called":5},{"swimmer":{"animal":"dragon","lane":4,"finish":276,"sprint_from":188,"pace":272,"lunge":138,"splashes":false},"called":4}]},{"rulings":[{"swimmer":{"animal":"snake","lane":3,"finish":440,"sprint_from":360,"pace":267,"lunge":0,"splashes":true},"called":7},{"swimmer":{"animal":"horse","lane":5,"finish":456,"sprint_from":360,"pace":307,"lunge":0,"splashes":false},"called":8},{"swimmer":{"animal":"rooster","lane":6,"finish":448,"sprint_from":360,"pace":273,"lunge":0,"splashes":false},"called":9}]},{"rulings":[{"swimmer":{"animal":"pig","lane":7,"finish":612,"sprint_from":532,"pace":300,"lunge":188,"splashes":false},"called":10},{"swimmer":{"animal":"goat","lane":8,"finish":628,"sprint_from":532,"pace":299,"lunge":152,"splashes":true},"called":11},{"swimmer":{"animal":"tiger","lane":9,"finish":620,"sprint_from":532,"pace":295,"lunge":157,"splashes":true},"called":12}]}]},{"packs":[{"rulings":[{"swimmer":{"animal":"rat","lane":4,"finish":101,"sprint_from":16,"pace":261,"lunge":260,"splashes":false},"called":3},{"swimmer":{"animal":"ox","lane":5,"finish":101,"sprint_from":16,"pace":261,"lunge":0,"splashes":false},"called":2},{"swimmer":{"animal":"dog","lane":11,"finish":96,"sprint_from":16,"pace":272,"lunge":0,"splashes":true},"called":1}]},{"rulings":[{"swimmer":{"animal":"monkey","lane":2,"finish":262,"sprint_from":177,"pace":260,"lunge":153,"splashes":true},"called":5},{"swimmer":{"animal":"goat","lane":6,"finish":257,"sprint_from":177,"pace":332,"lunge":128,"splashes":false},"called":4},{"swimmer":{"animal":"tiger","lane":12,"finish":267,"sprint_from":177,"pace":282,"lunge":0,"splashes":true},"called":6}]},{"rulings":[{"swimmer":{"animal":"horse","lane":1,"finish":423,"sprint_from":343,"pace":308,"lunge":149,"splashes":false},"called":7},{"swimmer":{"animal":"pig","lane":8,"finish":428,"sprint_from":343,"pace":288,"lunge":0,"splashes":false},"called":9},{"swimmer":{"animal":"snake","lane":10,"finish":433,"sprint_from":343,"pace":302,"lunge":0,"splashes":true},"called":8}]},{"rulings":[{"swimmer":{"animal":"rabbit","lane":3,"finish":599,"sprint_from":509,"pace":320,"lunge":120,"splashes":false},"called":12},{"swimmer":{"animal":"dragon","lane":7,"finish":594,"sprint_from":509,"pace":324,"lunge":131,"splashes":true},"called":11},{"swimmer":{"animal":"rooster","lane":9,"finish":589,"sprint_from":509,"pace":281,"lunge":0,"splashes":true},"called":10}]}]},{"packs":[{"rulings":[{"swimmer":{"animal":"rooster","lane":1,"finish":96,"sprint_from":16,"pace":306,"lunge":0,"splashes":false},"called":2},{"swimmer":{"animal":"ox","lane":10,"finish":96,"sprint_from":16,"pace":274,"lunge":0,"splashes":false},"called":1},{"swimmer":{"animal":"rat","lane":11,"finish":99,"sprint_from":16,"pace":274,"lunge":218,"splashes":false},"called":4},{"swimmer":{"animal":"goat","lane":12,"finish":102,"sprint_from":16,"pace":280,"lunge":0,"splashes":true},"called":3}]},{"rulings":[{"swimmer":{"animal":"dog","lane":2,"finish":258,"sprint_from":178,"pace":335,"lunge":189,"splashes":false},"called":6},{"swimmer":{"animal":"pig","lane":5,"finish":264,"sprint_from":178,"pace":309,"lunge":184,"splashes":false},"called":8},{"swimmer":{"animal":"tiger","lane":7,"finish":267,"sprint_from":178,"pace":289,"lunge":125,"splashes":false},"called":7},{"swimmer":{"animal":"horse","lane":8,"finish":261,"sprint_from":178,"pace":310,"lunge":186,"splashes":true},"called":5}]},{"rulings":[{"swimmer":{"animal":"rabbit","lane":3,"finish":432,"sprint_from":343,"pace":330,"lunge":0,"splashes":true},"called":12},{"swimmer":{"animal":"dragon","lane":4,"finish":423,"sprint_from":343,"pace":301,"lunge":0,"splashes":true},"called":10},{"swimmer":{"animal":"snake","lane":6,"finish":426,"sprint_from":343,"pace":281,"lunge":179,"splashes":true},"called":11},{"swimmer":{"animal":"monkey","lane":9,"finish":429,"sprint_from":343,"pace":329,"lunge":0,"splashes":true},"called":9}]}]},{"packs":[{"rulings":[{"swimmer":{"animal":"rooster","lane":1,"finish":100,"sprint_from":16,"pace":302,"lunge":0,"splashes":false},"called":1},{"swimmer":{"animal":"rat","lane":8,"finish":98,"sprint_from":16,"pace":306,"lunge":229,"splashes":true},"called":3},{"swimmer":{"animal":"ox","lane":9,"finish":96,"sprint_from":16,"pace":306,"lunge":0,"splashes":false},"called":2},{"swimmer":{"animal":"monkey","lane":12,"finish":102,"sprint_from":16,"pace":262,"lunge":159,"splashes":true},"called":4}]},{"rulings":[{"swimmer":{"animal":"rabbit","lane":2,"finish":258,"sprint_from":178,"pace":284,"lunge":130,"splashes":true},"called":5},{"swimmer":{"animal":"horse","lane":3,"finish":262,"sprint_from":178,"pace":271,"lunge":172,"splashes":true},"called":6},{"swimmer":{"animal":"tiger","lane":4,"finish":260,"sprint_from":178,"pace":264,"lunge":0,"splashes":false},"called":8},{"swimmer":{"animal":"dragon","lane":5,"finish":264,"sprint_from":178,"pace":267,"lunge":194,"splashes":true},"called":7}]},{"rulings":[{"swimmer":{"animal":"snake","lane":6,"finish":424,"sprint_from":340,"pace":308,"lunge":0,"splashes":false},"called":11},{"swimmer":{"animal":"pig","lane":7,"finish":420,"sprint_from":340,"pace":337,"lunge":195,"splashes":false},"called":9},{"swimmer":{"animal":"goat","lane":10,"finish":426,"sprint_from":340,"pace":333,"lunge":0,"splashes":false},"called":12},{"swimmer":{"animal":"dog","lane":11,"finish":422,"sprint_from":340,"pace":270,"lunge":0,"splashes":true},"called":10}]}]},{"packs":[{"rulings":[{"swimmer":{"animal":"rabbit","lane":2,"finish":98,"sprint_from":16,"pace":321,"lunge":129,"splashes":false},"called":5},{"swimmer":{"animal":"tiger","lane":5,"finish":96,"sprint_from":16,"pace":326,"lunge":178,"splashes":false},"called":4},{"swimmer":{"animal":"goat","lane":6,"finish":97,"sprint_from":16,"pace":305,"lunge":0,"splashes":false},"called":1},{"swimmer":{"animal":"ox","lane":8,"finish":99,"sprint_from":16,"pace":331,"lunge":0,"splashes":false},"called":6},{"swimmer":{"animal":"rat","lane":9,"finish":100,"sprint_from":16,"pace":331,"lunge":243,"splashes":true},"called":3},{"swimmer":{"animal":"dragon","lane":10,"finish":101,"sprint_from":16,"pace":331,"lunge":0,"splashes":true},"called":2}]},{"rulings":[{"swimmer":{"animal":"monkey","lane":1,"finish":261,"sprint_from":177,"pace":283,"lunge":132,"splashes":false},"called":7},{"swimmer":{"animal":"pig","lane":3,"finish":260,"sprint_from":177,"pace":301,"lunge":189,"splashes":true},"called":11},{"swimmer":{"animal":"horse","lane":4,"finish":259,"sprint_from":177,"pace":311,"lunge":199,"splashes":true},"called":12},{"swimmer":{"animal":"snake","lane":7,"finish":262,"sprint_from":177,"pace":306,"lunge":0,"splashes":false},"called":8},{"swimmer":{"animal":"rooster","lane":11,"finish":257,"sprint_from":177,"pace":287,"lunge":0,"splashes":true},"called":10},{"swimmer":{"animal":"dog","lane":12,"finish":258,"sprint_from":177,"pace":296,"lunge":0,"splashes":true},"called":9}]}]}]}
