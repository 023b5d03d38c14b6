{"name": "derby", "size": 40, "smallest": 35, "largest": 46, "parts": [
  {"name": "vamp", "per_foot": 1, "stretch": 90, "tolerance": 15,
   "outline": [[65,0],[58,50],[40,88],[-20,100],[-85,98],[-80,55],[-45,38],
               [-30,0],[-45,-38],[-70,-52],[-72,-92],[-20,-95],[42,-82],[59,-46]],
   "faces": [{"grade": "A", "outline":
     [[55,0],[48,48],[34,73],[-20,85],[-73,84],[-71,62],[-37,45],
      [-20,0],[-37,-45],[-60,-58],[-61,-77],[-20,-80],[35,-68],[49,-44]]}]},
  {"name": "toe cap", "per_foot": 1, "stretch": 90, "tolerance": 10,
   "outline": [[45,8],[38,40],[12,68],[-38,85],[-30,0],[-38,-82],[8,-60],[35,-28]],
   "faces": [{"grade": "A", "outline":
     [[30,8],[24,33],[3,55],[-36,69],[-30,0],[-36,-65],[-2,-48],[21,-21]]}]},
  {"name": "outer quarter", "per_foot": 1, "stretch": 90, "tolerance": 20,
   "outline": [[90,-5],[55,48],[-85,48],[-88,-35],[-45,-22],[-10,-26],[20,-52],[55,-32]],
   "faces": [{"grade": "B", "outline":
     [[90,-5],[65,33],[-76,33],[-78,-32],[-45,-22],[-10,-26],[20,-52],[55,-32]]}]},
  {"name": "inner quarter", "per_foot": 1, "stretch": 90, "tolerance": 25,
   "outline": [[85,5],[52,-48],[-10,-42],[-80,-48],[-83,35],[-10,31],[20,52],[52,32]],
   "faces": [{"grade": "B", "outline":
     [[85,5],[61,-33],[-10,-27],[-71,-32],[-73,34],[-10,31],[20,52],[52,32]]}]},
  {"name": "heel", "per_foot": 1, "stretch": 90, "tolerance": 30,
   "outline": [[75,38],[-68,38],[-58,0],[-25,-32],[0,-38],[28,-32],[63,0]],
   "faces": [{"grade": "C", "outline":
     [[70,23],[-64,23],[-58,0],[-25,-32],[0,-38],[28,-32],[63,0]]}]},
  {"name": "tongue", "per_foot": 1, "stretch": 90, "tolerance": 45,
   "outline": [[52,22],[-30,35],[-48,24],[-53,0],[-46,-22],[-28,-32],[52,-22]],
   "faces": [{"grade": "C", "outline":
     [[37,24],[-30,35],[-48,24],[-53,0],[-46,-22],[-28,-32],[37,-24]]}]}]}
