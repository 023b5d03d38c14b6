{"name": "Dép quai", "size": 40, "smallest": 30, "largest": 44, "parts": [
  {"name": "mũi", "per_foot": 1, "stretch": 90, "tolerance": 10,
   "outline": [[-60,-40],[60,-40],[60,40],[-60,40]],
   "faces": [{"grade": "A", "outline": [[10,-30],[50,-30],[50,30],[10,30]]},
             {"grade": "B", "outline": [[-50,-30],[50,-30],[50,30],[-50,30]]}]},
  {"name": "strap", "per_foot": 2, "stretch": 30, "tolerance": 5,
   "outline": [[-200,-10],[200,-10],[200,10],[-200,10]], "faces": []}]}
