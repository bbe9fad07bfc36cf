{"name":"Alder Street House","units":"metric","library":[[{"code":{"kind":"wood","number":1},"material":{"name":"Oak parquet","look":{"pattern":"herringbone","color":"#c9a06b","detail":"#8a6436"},"product":"Oiled, 70 × 350 mm"}},{"code":{"kind":"paint","number":1},"material":{"name":"Plaster pink","look":{"pattern":"limewash","color":"#e2c4b0","detail":"#c69c84"},"product":"Limewash, two coats"}},{"code":{"kind":"paint","number":2},"material":{"name":"Chalk","look":{"pattern":"matte","color":"#f3efe6","detail":"#c9c2b2"},"product":"Flat emulsion"}},{"code":{"kind":"wood","number":2},"material":{"name":"Walnut","look":{"pattern":"grain","color":"#70492f","detail":"#3a2214"},"product":"Veneer, hard wax"}},{"code":{"kind":"fabric","number":1},"material":{"name":"Berber wool","look":{"pattern":"diamond","color":"#e9e0cd","detail":"#4a4038"},"product":"Hand-knotted"}},{"code":{"kind":"fabric","number":2},"material":{"name":"Oatmeal linen","look":{"pattern":"weave","color":"#dcd1bc","detail":"#a89a7e"},"product":"Washed linen"}},{"code":{"kind":"fabric","number":3},"material":{"name":"Moss velvet","look":{"pattern":"velvet","color":"#69713a","detail":"#363d16"},"product":"Cotton velvet"}},{"code":{"kind":"fabric","number":4},"material":{"name":"Rust velvet","look":{"pattern":"velvet","color":"#b05a30","detail":"#6e2c10"},"product":"Cotton velvet"}},{"code":{"kind":"stone","number":1},"material":{"name":"Nero marble","look":{"pattern":"marble","color":"#2a2b2d","detail":"#d9d5cc"},"product":"Polished, 20 mm"}},{"code":{"kind":"metal","number":1},"material":{"name":"Aged brass","look":{"pattern":"brushed","color":"#b8923f","detail":"#735618"},"product":"Unlacquered"}},{"code":{"kind":"wood","number":3},"material":{"name":"Smoked oak","look":{"pattern":"planks","color":"#7b5d43","detail":"#45301f"},"product":"Oiled, 180 mm boards"}},{"code":{"kind":"paint","number":3},"material":{"name":"Forest","look":{"pattern":"paneled","color":"#3f5648","detail":"#283a2f"},"product":"Eggshell on beadboard"}},{"code":{"kind":"fabric","number":5},"material":{"name":"Mustard check","look":{"pattern":"check","color":"#e3c47e","detail":"#9d6a1e"},"product":"Brushed wool"}},{"code":{"kind":"fabric","number":6},"material":{"name":"Fern print","look":{"pattern":"sprig","color":"#ece5d2","detail":"#5d7550"},"product":"Block-printed cotton"}},{"code":{"kind":"wood","number":4},"material":{"name":"Pale ash","look":{"pattern":"planks","color":"#e0cba8","detail":"#a98e66"},"product":"Soaped, 180 mm boards"}},{"code":{"kind":"paint","number":4},"material":{"name":"Putty","look":{"pattern":"paneled","color":"#d5ccb9","detail":"#b0a58e"},"product":"Eggshell on beadboard"}},{"code":{"kind":"fabric","number":7},"material":{"name":"Blue ticking","look":{"pattern":"stripe","color":"#eee8db","detail":"#4d6683"},"product":"Woven cotton"}},{"code":{"kind":"fabric","number":8},"material":{"name":"Indigo linen","look":{"pattern":"weave","color":"#40587a","detail":"#22334d"},"product":"Heavy linen"}},{"code":{"kind":"stone","number":2},"material":{"name":"Carrara","look":{"pattern":"marble","color":"#ecebe7","detail":"#7f858c"},"product":"Honed, 20 mm"}},{"code":{"kind":"metal","number":2},"material":{"name":"Black steel","look":{"pattern":"brushed","color":"#2e2f31","detail":"#111112"},"product":"Waxed"}},{"code":{"kind":"stone","number":3},"material":{"name":"Sea zellige","look":{"pattern":"zellige","color":"#56867e","detail":"#dcdfd3"},"product":"Glazed, 100 × 100 mm"}},{"code":{"kind":"stone","number":4},"material":{"name":"Terracotta","look":{"pattern":"zellige","color":"#bd7552","detail":"#dfcdb6"},"product":"Waxed, 150 × 150 mm"}},{"code":{"kind":"wood","number":5},"material":{"name":"Cherry","look":{"pattern":"grain","color":"#b5754a","detail":"#7c4323"},"product":"Solid, satin lacquer"}},{"code":{"kind":"stone","number":5},"material":{"name":"Terrazzo","look":{"pattern":"terrazzo","color":"#e5dccd","detail":"#b8694a"},"product":"Honed slab"}},{"code":{"kind":"metal","number":3},"material":{"name":"Copper","look":{"pattern":"hammered","color":"#b8714a","detail":"#73391c"},"product":"Hand-beaten"}},{"code":{"kind":"paint","number":5},"material":{"name":"Sage","look":{"pattern":"limewash","color":"#aab49a","detail":"#808e72"},"product":"Limewash, two coats"}},{"code":{"kind":"wood","number":6},"material":{"name":"Rattan","look":{"pattern":"cane","color":"#dcbd86","detail":"#6d5230"},"product":"Open cane webbing"}}],[["wood",6],["paint",5],["fabric",8],["stone",5],["metal",3]]],"rooms":[[0,{"name":"Living room","surfaces":[[1,{"name":"Floor","measure":{"pieces":[{"width":52000,"height":42000,"count":1}],"openings":[{"kind":"other","size":{"width":30000,"height":24000,"count":1}}]}}],[2,{"name":"Walls","measure":{"pieces":[{"width":52000,"height":27000,"count":2},{"width":42000,"height":27000,"count":2}],"openings":[{"kind":"door","size":{"width":9000,"height":21000,"count":1}},{"kind":"window","size":{"width":14000,"height":17000,"count":2}},{"kind":"other","size":{"width":24000,"height":27000,"count":1}}]}}],[3,{"name":"Ceiling","measure":{"pieces":[{"width":52000,"height":42000,"count":1}],"openings":[]}}],[4,{"name":"Bookcases","measure":{"pieces":[{"width":12000,"height":27000,"count":2}],"openings":[]}}],[5,{"name":"Rug","measure":{"pieces":[{"width":30000,"height":24000,"count":1}],"openings":[]}}],[6,{"name":"Curtains","measure":{"pieces":[{"width":7000,"height":26000,"count":4}],"openings":[]}}],[7,{"name":"Sofa","measure":{"pieces":[{"width":23000,"height":19000,"count":1}],"openings":[]}}],[8,{"name":"Cushions","measure":{"pieces":[{"width":5000,"height":5000,"count":3}],"openings":[]}}],[9,{"name":"Hearth","measure":{"pieces":[{"width":15000,"height":5000,"count":1}],"openings":[]}}],[10,{"name":"Picture lights","measure":{"pieces":[{"width":6000,"height":1500,"count":2}],"openings":[]}}]],"meetings":[{"first":1,"second":2},{"first":1,"second":4},{"first":1,"second":5},{"first":1,"second":9},{"first":2,"second":3},{"first":2,"second":4},{"first":2,"second":6},{"first":4,"second":10},{"first":5,"second":7},{"first":7,"second":8}],"schemes":[[0,{"name":"Warm plaster","finishes":[[1,{"kind":"wood","number":1}],[2,{"kind":"paint","number":1}],[3,{"kind":"paint","number":2}],[4,{"kind":"wood","number":2}],[5,{"kind":"fabric","number":1}],[6,{"kind":"fabric","number":2}],[7,{"kind":"fabric","number":3}],[8,{"kind":"fabric","number":4}],[9,{"kind":"stone","number":1}],[10,{"kind":"metal","number":1}]],"seed":0}],[11,{"name":"Library green","finishes":[[1,{"kind":"wood","number":3}],[2,{"kind":"paint","number":3}],[3,{"kind":"paint","number":2}],[4,{"kind":"wood","number":2}],[5,{"kind":"fabric","number":2}],[6,{"kind":"fabric","number":5}],[7,{"kind":"fabric","number":4}],[8,{"kind":"fabric","number":6}],[9,{"kind":"stone","number":1}],[10,{"kind":"metal","number":1}]],"seed":0}],[12,{"name":"Coastal","finishes":[[1,{"kind":"wood","number":4}],[2,{"kind":"paint","number":2}],[3,{"kind":"paint","number":2}],[4,{"kind":"paint","number":4}],[5,{"kind":"fabric","number":1}],[6,{"kind":"fabric","number":7}],[7,{"kind":"fabric","number":8}],[8,{"kind":"fabric","number":5}],[9,{"kind":"stone","number":2}],[10,{"kind":"metal","number":2}]],"seed":0}]],"chosen_id":0,"next_id":13}],[1,{"name":"Kitchen","surfaces":[[1,{"name":"Floor","measure":{"pieces":[{"width":40000,"height":34000,"count":1}],"openings":[]}}],[2,{"name":"Walls","measure":{"pieces":[{"width":40000,"height":27000,"count":2},{"width":34000,"height":27000,"count":2}],"openings":[{"kind":"door","size":{"width":9000,"height":21000,"count":2}},{"kind":"window","size":{"width":18000,"height":12000,"count":1}},{"kind":"other","size":{"width":60000,"height":15000,"count":1}}]}}],[3,{"name":"Ceiling","measure":{"pieces":[{"width":40000,"height":34000,"count":1}],"openings":[]}}],[4,{"name":"Cabinets","measure":{"pieces":[{"width":60000,"height":9000,"count":1},{"width":12000,"height":22000,"count":1}],"openings":[]}}],[5,{"name":"Worktop","measure":{"pieces":[{"width":60000,"height":6200,"count":1}],"openings":[]}}],[6,{"name":"Backsplash","measure":{"pieces":[{"width":60000,"height":6000,"count":1}],"openings":[]}}],[7,{"name":"Handles","measure":{"pieces":[{"width":2000,"height":300,"count":18}],"openings":[]}}]],"meetings":[{"first":1,"second":2},{"first":1,"second":4},{"first":2,"second":3},{"first":2,"second":6},{"first":4,"second":5},{"first":4,"second":7},{"first":5,"second":6}],"schemes":[[0,{"name":"Sea glass","finishes":[[1,{"kind":"wood","number":1}],[2,{"kind":"paint","number":2}],[3,{"kind":"paint","number":2}],[4,{"kind":"wood","number":2}],[5,{"kind":"stone","number":2}],[6,{"kind":"stone","number":3}],[7,{"kind":"metal","number":1}]],"seed":0}],[8,{"name":"Farmhouse","finishes":[[1,{"kind":"stone","number":4}],[2,{"kind":"paint","number":2}],[3,{"kind":"paint","number":2}],[4,{"kind":"paint","number":4}],[5,{"kind":"wood","number":5}],[6,{"kind":"stone","number":5}],[7,{"kind":"metal","number":3}]],"seed":0}]],"chosen_id":0,"next_id":9}],[2,{"name":"Bedroom","surfaces":[[1,{"name":"Floor","measure":{"pieces":[{"width":40000,"height":36000,"count":1}],"openings":[{"kind":"other","size":{"width":16000,"height":20000,"count":1}}]}}],[2,{"name":"Walls","measure":{"pieces":[{"width":40000,"height":25000,"count":2},{"width":36000,"height":25000,"count":2}],"openings":[{"kind":"door","size":{"width":8000,"height":20000,"count":1}},{"kind":"window","size":{"width":15000,"height":14000,"count":1}},{"kind":"other","size":{"width":20000,"height":22000,"count":1}}]}}],[3,{"name":"Ceiling","measure":{"pieces":[{"width":40000,"height":36000,"count":1}],"openings":[]}}],[4,{"name":"Wardrobe","measure":{"pieces":[{"width":20000,"height":22000,"count":1}],"openings":[]}}],[5,{"name":"Curtains","measure":{"pieces":[{"width":8000,"height":24000,"count":2}],"openings":[]}}],[6,{"name":"Bedspread","measure":{"pieces":[{"width":24000,"height":22000,"count":1}],"openings":[]}}],[7,{"name":"Headboard","measure":{"pieces":[{"width":16000,"height":9000,"count":1}],"openings":[]}}],[8,{"name":"Sconces","measure":{"pieces":[{"width":2500,"height":2000,"count":2}],"openings":[]}}]],"meetings":[{"first":1,"second":2},{"first":1,"second":4},{"first":1,"second":6},{"first":2,"second":3},{"first":2,"second":4},{"first":2,"second":5},{"first":2,"second":7},{"first":2,"second":8},{"first":6,"second":7}],"schemes":[[0,{"name":"Garden","finishes":[[1,{"kind":"wood","number":1}],[2,{"kind":"paint","number":5}],[3,{"kind":"paint","number":2}],[4,{"kind":"wood","number":6}],[5,{"kind":"fabric","number":6}],[6,{"kind":"fabric","number":2}],[7,{"kind":"fabric","number":4}],[8,{"kind":"metal","number":1}]],"seed":0}]],"chosen_id":0,"next_id":9}]],"next_id":3}
