{"name":"Small flat","units":"metric","library":[[{"code":{"kind":"wood","number":1},"material":{"name":"Oak parquet","look":{"pattern":"herringbone","color":"#c9a06b","detail":"#8a6436"},"product":"Oiled, 70 × 350 mm"}},{"code":{"kind":"paint","number":1},"material":{"name":"Sage","look":{"pattern":"limewash","color":"#aab49a","detail":"#808e72"},"product":"Limewash, two coats"}},{"code":{"kind":"fabric","number":1},"material":{"name":"Rust velvet","look":{"pattern":"velvet","color":"#b05a30","detail":"#6e2c10"},"product":"Cotton velvet"}},{"code":{"kind":"metal","number":1},"material":{"name":"Aged brass","look":{"pattern":"brushed","color":"#b8923f","detail":"#735618"},"product":"Unlacquered"}},{"code":{"kind":"paint","number":2},"material":{"name":"Chalk","look":{"pattern":"matte","color":"#f3efe6","detail":"#c9c2b2"},"product":"Flat emulsion"}}],[["wood",1],["paint",2],["fabric",1],["metal",1]]],"rooms":[[0,{"name":"Den","surfaces":[[1,{"name":"Floor","measure":{"pieces":[{"width":40000,"height":30000,"count":1}],"openings":[]}}],[2,{"name":"Walls","measure":{"pieces":[{"width":128000,"height":25000,"count":1}],"openings":[{"kind":"door","size":{"width":10000,"height":20000,"count":1}}]}}],[3,{"name":"Shelves","measure":{"pieces":[{"width":15000,"height":20000,"count":1}],"openings":[]}}],[4,{"name":"Sofa","measure":{"pieces":[{"width":24500,"height":20000,"count":1}],"openings":[]}}],[5,{"name":"Lamp","measure":{"pieces":[{"width":5000,"height":2000,"count":1}],"openings":[]}}]],"meetings":[{"first":1,"second":2},{"first":1,"second":4},{"first":2,"second":3},{"first":3,"second":5}],"schemes":[[0,{"name":"Scheme A","finishes":[[1,{"kind":"wood","number":1}],[2,{"kind":"paint","number":1}],[3,{"kind":"wood","number":1}],[4,{"kind":"fabric","number":1}],[5,{"kind":"metal","number":1}]],"seed":0}]],"chosen_id":0,"next_id":6}],[1,{"name":"Hall","surfaces":[[1,{"name":"Floor","measure":{"pieces":[{"width":40000,"height":15000,"count":1}],"openings":[]}}],[2,{"name":"Walls","measure":{"pieces":[{"width":72000,"height":25000,"count":1}],"openings":[]}}]],"meetings":[],"schemes":[[0,{"name":"Scheme A","finishes":[[1,{"kind":"wood","number":1}],[2,{"kind":"paint","number":2}]],"seed":0}]],"chosen_id":0,"next_id":3}]],"next_id":2}
