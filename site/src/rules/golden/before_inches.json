{"details":{"number":"V-27-004","address":"14 Quince Lane","applicant":"Marit and Owen Adeyemi","project":"A bedroom and bath at the rear of the house","planner":"R. Castellano","hearing":"2027-02-09"},"facts":{"districts":[{"stet_version":2,"name":"R-1 Village","principal":{"front":2000,"side":800,"rear":2500,"height":3000},"accessory":{"front":4000,"side":333,"rear":500,"height":1500},"porch":{"front":1400,"side":500,"rear":1500,"height":1200},"coverage":3000,"counts_porches":false},{"stet_version":2,"name":"R-2 Orchard","principal":{"front":3000,"side":1200,"rear":3500,"height":3200},"accessory":{"front":5000,"side":1000,"rear":2000,"height":2500},"porch":{"front":2200,"side":1000,"rear":2500,"height":1400},"coverage":2200,"counts_porches":true},{"stet_version":2,"name":"M-1 Millrace","principal":{"front":500,"side":400,"rear":1500,"height":4000},"accessory":{"front":2000,"side":200,"rear":300,"height":1800},"porch":{"front":200,"side":200,"rear":1000,"height":1400},"coverage":5500,"counts_porches":true}],"zoned":0,"plan_sets":[{"note":"As first filed","plans":{"lot":{"width":6401,"depth":11007},"structures":[{"handle":"house","name":"House","fate":"kept","kind":"principal","left":550,"front":2200,"width":3000,"depth":3800,"height":2700},{"handle":"garage","name":"Garage","fate":"kept","kind":"accessory","left":4200,"front":4400,"width":1300,"depth":2200,"height":1300},{"handle":"shed","name":"Shed","fate":"removed","kind":"accessory","left":5200,"front":7400,"width":1000,"depth":800,"height":900},{"handle":"addition","name":"Addition","fate":"added","kind":"principal","left":1100,"front":6000,"width":2402,"depth":3150,"height":1600}]}},{"note":"Addition shortened after the neighbors' meeting","plans":{"lot":{"width":6401,"depth":11007},"structures":[{"handle":"house","name":"House","fate":"kept","kind":"principal","left":550,"front":2200,"width":3000,"depth":3800,"height":2700},{"handle":"garage","name":"Garage","fate":"kept","kind":"accessory","left":4200,"front":4400,"width":1300,"depth":2200,"height":1300},{"handle":"shed","name":"Shed","fate":"removed","kind":"accessory","left":5200,"front":7400,"width":1000,"depth":800,"height":900},{"handle":"addition","name":"Addition","fate":"added","kind":"principal","left":1100,"front":6000,"width":2402,"depth":2700,"height":1600}]}},{"note":"Addition pulled out of the rear yard and built upward","plans":{"lot":{"width":6401,"depth":11007},"structures":[{"handle":"house","name":"House","fate":"kept","kind":"principal","left":550,"front":2200,"width":3000,"depth":3800,"height":2700},{"handle":"garage","name":"Garage","fate":"kept","kind":"accessory","left":4200,"front":4400,"width":1300,"depth":2200,"height":1300},{"handle":"shed","name":"Shed","fate":"removed","kind":"accessory","left":5200,"front":7400,"width":1000,"depth":800,"height":900},{"handle":"addition","name":"Addition","fate":"added","kind":"principal","left":1100,"front":6000,"width":2402,"depth":2200,"height":3250}]}}],"in_force":0},"writing":{"stet_version":2,"sections":[{"id":1,"title":"Request","kind":"summary"},{"id":2,"title":"Site and compliance","kind":"compliance"},{"id":3,"title":"Analysis","kind":"prose"},{"id":4,"title":"Existing breaches","kind":"existing"},{"id":5,"title":"Findings","kind":"findings"},{"id":6,"title":"Recommendation","kind":"prose"},{"id":7,"title":"Record of revisions","kind":"revisions"}],"paragraphs":[{"id":1,"place":{"finding":["front","hardship"]},"text":"","readings":[],"snapshots":[]},{"id":2,"place":{"finding":["front","character"]},"text":"","readings":[],"snapshots":[]},{"id":3,"place":{"finding":["front","minimum"]},"text":"","readings":[],"snapshots":[]},{"id":4,"place":{"finding":["left","hardship"]},"text":"","readings":[],"snapshots":[]},{"id":5,"place":{"finding":["left","character"]},"text":"","readings":[],"snapshots":[]},{"id":6,"place":{"finding":["left","minimum"]},"text":"","readings":[],"snapshots":[]},{"id":7,"place":{"finding":["right","hardship"]},"text":"","readings":[],"snapshots":[]},{"id":8,"place":{"finding":["right","character"]},"text":"","readings":[],"snapshots":[]},{"id":9,"place":{"finding":["right","minimum"]},"text":"","readings":[],"snapshots":[]},{"id":10,"place":{"finding":["rear","hardship"]},"text":"Ledge rises to the surface between the house and the garage, so the rear is the only place to build without blasting.","readings":[{"name":"rear.limit","value":{"text":"25 ft","exact":[]}},{"name":"rear.existing","value":{"text":"50.07 ft","exact":[]}},{"name":"rear.proposed","value":{"text":"18.57 ft","exact":[]}},{"name":"rear.sought","value":{"text":"18.57 ft","exact":[]}},{"name":"rear.new_area","value":{"text":"154.45 sq ft","exact":[1544486]}},{"name":"rear.new_work","value":{"text":"1 structure","exact":[97,100,100,105,116,105,111,110]}},{"name":"addition.left","value":{"text":"11 ft","exact":[]},"status":"added","kind":"principal"},{"name":"addition.front","value":{"text":"60 ft","exact":[]},"status":"added","kind":"principal"},{"name":"addition.width","value":{"text":"24.02 ft","exact":[]},"status":"added","kind":"principal"},{"name":"addition.depth","value":{"text":"31.5 ft","exact":[]},"status":"added","kind":"principal"},{"name":"addition.height","value":{"text":"16 ft","exact":[]},"status":"added","kind":"principal"}],"snapshots":[]},{"id":11,"place":{"finding":["rear","character"]},"text":"The @rear.new_area that would enter the rear yard face the reserve, where no house can be built.","readings":[{"name":"rear.new_area","value":{"text":"154.45 sq ft","exact":[1544486]}},{"name":"rear.limit","value":{"text":"25 ft","exact":[]}},{"name":"rear.existing","value":{"text":"50.07 ft","exact":[]}},{"name":"rear.proposed","value":{"text":"18.57 ft","exact":[]}},{"name":"rear.sought","value":{"text":"18.57 ft","exact":[]}},{"name":"rear.new_area","value":{"text":"154.45 sq ft","exact":[1544486]}},{"name":"rear.new_work","value":{"text":"1 structure","exact":[97,100,100,105,116,105,111,110]}},{"name":"addition.left","value":{"text":"11 ft","exact":[]},"status":"added","kind":"principal"},{"name":"addition.front","value":{"text":"60 ft","exact":[]},"status":"added","kind":"principal"},{"name":"addition.width","value":{"text":"24.02 ft","exact":[]},"status":"added","kind":"principal"},{"name":"addition.depth","value":{"text":"31.5 ft","exact":[]},"status":"added","kind":"principal"},{"name":"addition.height","value":{"text":"16 ft","exact":[]},"status":"added","kind":"principal"}],"snapshots":[]},{"id":12,"place":{"finding":["rear","minimum"]},"text":"Relief of @rear.relief leaves just enough room to turn a wheelchair in both the bedroom and the bath.","readings":[{"name":"rear.relief","value":{"text":"6.43 ft","exact":[]}},{"name":"rear.limit","value":{"text":"25 ft","exact":[]}},{"name":"rear.existing","value":{"text":"50.07 ft","exact":[]}},{"name":"rear.proposed","value":{"text":"18.57 ft","exact":[]}},{"name":"rear.sought","value":{"text":"18.57 ft","exact":[]}},{"name":"rear.new_area","value":{"text":"154.45 sq ft","exact":[1544486]}},{"name":"rear.new_work","value":{"text":"1 structure","exact":[97,100,100,105,116,105,111,110]}},{"name":"addition.left","value":{"text":"11 ft","exact":[]},"status":"added","kind":"principal"},{"name":"addition.front","value":{"text":"60 ft","exact":[]},"status":"added","kind":"principal"},{"name":"addition.width","value":{"text":"24.02 ft","exact":[]},"status":"added","kind":"principal"},{"name":"addition.depth","value":{"text":"31.5 ft","exact":[]},"status":"added","kind":"principal"},{"name":"addition.height","value":{"text":"16 ft","exact":[]},"status":"added","kind":"principal"}],"snapshots":[]},{"id":13,"place":{"finding":["height","hardship"]},"text":"","readings":[],"snapshots":[]},{"id":14,"place":{"finding":["height","character"]},"text":"","readings":[],"snapshots":[]},{"id":15,"place":{"finding":["height","minimum"]},"text":"","readings":[],"snapshots":[]},{"id":16,"place":{"finding":["accessory_front","hardship"]},"text":"","readings":[],"snapshots":[]},{"id":17,"place":{"finding":["accessory_front","character"]},"text":"","readings":[],"snapshots":[]},{"id":18,"place":{"finding":["accessory_front","minimum"]},"text":"","readings":[],"snapshots":[]},{"id":19,"place":{"finding":["accessory_left","hardship"]},"text":"","readings":[],"snapshots":[]},{"id":20,"place":{"finding":["accessory_left","character"]},"text":"","readings":[],"snapshots":[]},{"id":21,"place":{"finding":["accessory_left","minimum"]},"text":"","readings":[],"snapshots":[]},{"id":22,"place":{"finding":["accessory_right","hardship"]},"text":"","readings":[],"snapshots":[]},{"id":23,"place":{"finding":["accessory_right","character"]},"text":"","readings":[],"snapshots":[]},{"id":24,"place":{"finding":["accessory_right","minimum"]},"text":"","readings":[],"snapshots":[]},{"id":25,"place":{"finding":["accessory_rear","hardship"]},"text":"","readings":[],"snapshots":[]},{"id":26,"place":{"finding":["accessory_rear","character"]},"text":"","readings":[],"snapshots":[]},{"id":27,"place":{"finding":["accessory_rear","minimum"]},"text":"","readings":[],"snapshots":[]},{"id":28,"place":{"finding":["accessory_height","hardship"]},"text":"","readings":[],"snapshots":[]},{"id":29,"place":{"finding":["accessory_height","character"]},"text":"","readings":[],"snapshots":[]},{"id":30,"place":{"finding":["accessory_height","minimum"]},"text":"","readings":[],"snapshots":[]},{"id":31,"place":{"finding":["porch_front","hardship"]},"text":"","readings":[],"snapshots":[]},{"id":32,"place":{"finding":["porch_front","character"]},"text":"","readings":[],"snapshots":[]},{"id":33,"place":{"finding":["porch_front","minimum"]},"text":"","readings":[],"snapshots":[]},{"id":34,"place":{"finding":["porch_left","hardship"]},"text":"","readings":[],"snapshots":[]},{"id":35,"place":{"finding":["porch_left","character"]},"text":"","readings":[],"snapshots":[]},{"id":36,"place":{"finding":["porch_left","minimum"]},"text":"","readings":[],"snapshots":[]},{"id":37,"place":{"finding":["porch_right","hardship"]},"text":"","readings":[],"snapshots":[]},{"id":38,"place":{"finding":["porch_right","character"]},"text":"","readings":[],"snapshots":[]},{"id":39,"place":{"finding":["porch_right","minimum"]},"text":"","readings":[],"snapshots":[]},{"id":40,"place":{"finding":["porch_rear","hardship"]},"text":"","readings":[],"snapshots":[]},{"id":41,"place":{"finding":["porch_rear","character"]},"text":"","readings":[],"snapshots":[]},{"id":42,"place":{"finding":["porch_rear","minimum"]},"text":"","readings":[],"snapshots":[]},{"id":43,"place":{"finding":["porch_height","hardship"]},"text":"","readings":[],"snapshots":[]},{"id":44,"place":{"finding":["porch_height","character"]},"text":"","readings":[],"snapshots":[]},{"id":45,"place":{"finding":["porch_height","minimum"]},"text":"","readings":[],"snapshots":[]},{"id":46,"place":{"finding":["coverage","hardship"]},"text":"The old stair is too narrow for a lift, so accessible rooms have to be on the ground.","readings":[{"name":"coverage.limit","value":{"text":"30%","exact":[]}},{"name":"coverage.existing","value":{"text":"21.38%","exact":[15060000,70455807]}},{"name":"coverage.proposed","value":{"text":"30.98%","exact":[21826300,70455807]}},{"name":"coverage.sought","value":{"text":"30.98%","exact":[21826300,70455807]}},{"name":"coverage.new_area","value":{"text":"676.63 sq ft","exact":[6766300]}}],"snapshots":[]},{"id":47,"place":{"finding":["coverage","character"]},"text":"Coverage of @coverage.proposed is within the range of the other lots on the lane.","readings":[{"name":"coverage.proposed","value":{"text":"30.98%","exact":[21826300,70455807]}},{"name":"coverage.limit","value":{"text":"30%","exact":[]}},{"name":"coverage.existing","value":{"text":"21.38%","exact":[15060000,70455807]}},{"name":"coverage.proposed","value":{"text":"30.98%","exact":[21826300,70455807]}},{"name":"coverage.sought","value":{"text":"30.98%","exact":[21826300,70455807]}},{"name":"coverage.new_area","value":{"text":"676.63 sq ft","exact":[6766300]}}],"snapshots":[]},{"id":48,"place":{"finding":["coverage","minimum"]},"text":"Removing the shed gives back @shed.area, and nothing else on the lot can be spared.","readings":[{"name":"shed.area","value":{"text":"80 sq ft","exact":[800000]},"status":"removed","kind":"accessory"},{"name":"coverage.limit","value":{"text":"30%","exact":[]}},{"name":"coverage.existing","value":{"text":"21.38%","exact":[15060000,70455807]}},{"name":"coverage.proposed","value":{"text":"30.98%","exact":[21826300,70455807]}},{"name":"coverage.sought","value":{"text":"30.98%","exact":[21826300,70455807]}},{"name":"coverage.new_area","value":{"text":"676.63 sq ft","exact":[6766300]}}],"snapshots":[]},{"id":49,"place":{"section":3},"text":"The lot is @lot.width wide and @lot.depth deep, on a street of houses built in the 1920s. It backs onto the town's drainage reserve.","readings":[{"name":"lot.width","value":{"text":"64.01 ft","exact":[]}},{"name":"lot.depth","value":{"text":"110.07 ft","exact":[]}}],"snapshots":[]},{"id":50,"place":{"section":3},"text":"The addition would measure @addition.width by @addition.depth and stand @addition.rear from the rear line, where the code asks for @rear.limit.","readings":[{"name":"addition.width","value":{"text":"24.02 ft","exact":[]},"status":"added","kind":"principal"},{"name":"addition.depth","value":{"text":"31.5 ft","exact":[]},"status":"added","kind":"principal"},{"name":"addition.rear","value":{"text":"18.57 ft","exact":[]},"status":"added","kind":"principal"},{"name":"rear.limit","value":{"text":"25 ft","exact":[]}}],"snapshots":[]},{"id":51,"place":{"section":3},"text":"With the shed gone, buildings would cover @lot.covered of the lot's @lot.area, or @coverage.proposed.","readings":[{"name":"lot.covered","value":{"text":"2,182.63 sq ft","exact":[21826300]}},{"name":"lot.area","value":{"text":"7,045.58 sq ft","exact":[70455807]}},{"name":"coverage.proposed","value":{"text":"30.98%","exact":[21826300,70455807]}}],"snapshots":[]},{"id":52,"place":{"section":4},"text":"The house has stood @house.left from the left line since before the code was adopted.","readings":[{"name":"house.left","value":{"text":"5.5 ft","exact":[]},"status":"kept","kind":"principal"}],"snapshots":[]},{"id":53,"place":{"condition":"rear"},"text":"No part of the addition shall stand nearer than @rear.sought to the rear line, as certified by a surveyor.","readings":[{"name":"rear.sought","value":{"text":"18.57 ft","exact":[]}},{"name":"rear.limit","value":{"text":"25 ft","exact":[]}},{"name":"rear.existing","value":{"text":"50.07 ft","exact":[]}},{"name":"rear.proposed","value":{"text":"18.57 ft","exact":[]}},{"name":"rear.sought","value":{"text":"18.57 ft","exact":[]}},{"name":"rear.new_area","value":{"text":"154.45 sq ft","exact":[1544486]}},{"name":"rear.new_work","value":{"text":"1 structure","exact":[97,100,100,105,116,105,111,110]}},{"name":"addition.left","value":{"text":"11 ft","exact":[]},"status":"added","kind":"principal"},{"name":"addition.front","value":{"text":"60 ft","exact":[]},"status":"added","kind":"principal"},{"name":"addition.width","value":{"text":"24.02 ft","exact":[]},"status":"added","kind":"principal"},{"name":"addition.depth","value":{"text":"31.5 ft","exact":[]},"status":"added","kind":"principal"},{"name":"addition.height","value":{"text":"16 ft","exact":[]},"status":"added","kind":"principal"}],"snapshots":[]},{"id":54,"place":{"condition":"coverage"},"text":"Water from the new roof shall drain to a dry well on the lot.","readings":[{"name":"coverage.limit","value":{"text":"30%","exact":[]}},{"name":"coverage.existing","value":{"text":"21.38%","exact":[15060000,70455807]}},{"name":"coverage.proposed","value":{"text":"30.98%","exact":[21826300,70455807]}},{"name":"coverage.sought","value":{"text":"30.98%","exact":[21826300,70455807]}},{"name":"coverage.new_area","value":{"text":"676.63 sq ft","exact":[6766300]}}],"snapshots":[]},{"id":55,"place":{"section":6},"text":"Staff recommends that the board grant relief from @report.variances, subject to the conditions above.","readings":[{"name":"report.variances","value":{"text":"the rear setback and lot coverage standards","exact":[]}}],"snapshots":[]},{"id":56,"place":{"section":3},"text":"It is about 32 feet deep.","readings":[],"snapshots":[{"values":{"front.limit":{"text":"20 ft","exact":[]},"front.existing":{"text":"22 ft","exact":[]},"front.proposed":{"text":"22 ft","exact":[]},"front.sought":{"text":"none","exact":[]},"front.relief":{"text":"0 ft","exact":[]},"front.existing_breach":{"text":"none","exact":[]},"front.new_area":{"text":"0 sq ft","exact":[0]},"front.new_work":{"text":"0 structures","exact":[]},"left.limit":{"text":"8 ft","exact":[]},"left.existing":{"text":"5.5 ft","exact":[]},"left.proposed":{"text":"5.5 ft","exact":[]},"left.sought":{"text":"none","exact":[]},"left.relief":{"text":"0 ft","exact":[]},"left.existing_breach":{"text":"2.5 ft","exact":[]},"left.new_area":{"text":"0 sq ft","exact":[0]},"left.new_work":{"text":"0 structures","exact":[]},"right.limit":{"text":"8 ft","exact":[]},"right.existing":{"text":"28.51 ft","exact":[]},"right.proposed":{"text":"28.51 ft","exact":[]},"right.sought":{"text":"none","exact":[]},"right.relief":{"text":"0 ft","exact":[]},"right.existing_breach":{"text":"none","exact":[]},"right.new_area":{"text":"0 sq ft","exact":[0]},"right.new_work":{"text":"0 structures","exact":[]},"rear.limit":{"text":"25 ft","exact":[]},"rear.existing":{"text":"50.07 ft","exact":[]},"rear.proposed":{"text":"18.57 ft","exact":[]},"rear.sought":{"text":"18.57 ft","exact":[]},"rear.relief":{"text":"6.43 ft","exact":[]},"rear.existing_breach":{"text":"none","exact":[]},"rear.new_area":{"text":"154.45 sq ft","exact":[1544486]},"rear.new_work":{"text":"1 structure","exact":[97,100,100,105,116,105,111,110]},"height.limit":{"text":"30 ft","exact":[]},"height.existing":{"text":"27 ft","exact":[]},"height.proposed":{"text":"27 ft","exact":[]},"height.sought":{"text":"none","exact":[]},"height.relief":{"text":"0 ft","exact":[]},"height.existing_breach":{"text":"none","exact":[]},"height.new_area":{"text":"0 sq ft","exact":[0]},"height.new_work":{"text":"0 structures","exact":[]},"front.accessory_limit":{"text":"40 ft","exact":[]},"front.accessory_existing":{"text":"44 ft","exact":[]},"front.accessory_proposed":{"text":"44 ft","exact":[]},"front.accessory_sought":{"text":"none","exact":[]},"front.accessory_relief":{"text":"0 ft","exact":[]},"front.accessory_existing_breach":{"text":"none","exact":[]},"front.accessory_new_area":{"text":"0 sq ft","exact":[0]},"front.accessory_new_work":{"text":"0 structures","exact":[]},"left.accessory_limit":{"text":"3.33 ft","exact":[]},"left.accessory_existing":{"text":"42 ft","exact":[]},"left.accessory_proposed":{"text":"42 ft","exact":[]},"left.accessory_sought":{"text":"none","exact":[]},"left.accessory_relief":{"text":"0 ft","exact":[]},"left.accessory_existing_breach":{"text":"none","exact":[]},"left.accessory_new_area":{"text":"0 sq ft","exact":[0]},"left.accessory_new_work":{"text":"0 structures","exact":[]},"right.accessory_limit":{"text":"3.33 ft","exact":[]},"right.accessory_existing":{"text":"2.01 ft","exact":[]},"right.accessory_proposed":{"text":"9.01 ft","exact":[]},"right.accessory_sought":{"text":"none","exact":[]},"right.accessory_relief":{"text":"0 ft","exact":[]},"right.accessory_existing_breach":{"text":"none","exact":[]},"right.accessory_new_area":{"text":"0 sq ft","exact":[0]},"right.accessory_new_work":{"text":"0 structures","exact":[]},"rear.accessory_limit":{"text":"5 ft","exact":[]},"rear.accessory_existing":{"text":"28.07 ft","exact":[]},"rear.accessory_proposed":{"text":"44.07 ft","exact":[]},"rear.accessory_sought":{"text":"none","exact":[]},"rear.accessory_relief":{"text":"0 ft","exact":[]},"rear.accessory_existing_breach":{"text":"none","exact":[]},"rear.accessory_new_area":{"text":"0 sq ft","exact":[0]},"rear.accessory_new_work":{"text":"0 structures","exact":[]},"height.accessory_limit":{"text":"15 ft","exact":[]},"height.accessory_existing":{"text":"13 ft","exact":[]},"height.accessory_proposed":{"text":"13 ft","exact":[]},"height.accessory_sought":{"text":"none","exact":[]},"height.accessory_relief":{"text":"0 ft","exact":[]},"height.accessory_existing_breach":{"text":"none","exact":[]},"height.accessory_new_area":{"text":"0 sq ft","exact":[0]},"height.accessory_new_work":{"text":"0 structures","exact":[]},"coverage.limit":{"text":"30%","exact":[]},"coverage.existing":{"text":"21.38%","exact":[15060000,70455807]},"coverage.proposed":{"text":"30.98%","exact":[21826300,70455807]},"coverage.sought":{"text":"30.98%","exact":[21826300,70455807]},"coverage.relief":{"text":"0.98%","exact":[21826300,70455807]},"coverage.existing_breach":{"text":"none","exact":[]},"coverage.new_area":{"text":"676.63 sq ft","exact":[6766300]},"lot.width":{"text":"64.01 ft","exact":[]},"lot.depth":{"text":"110.07 ft","exact":[]},"lot.area":{"text":"7,045.58 sq ft","exact":[70455807]},"lot.covered_now":{"text":"1,506 sq ft","exact":[15060000]},"lot.covered":{"text":"2,182.63 sq ft","exact":[21826300]},"district.name":{"text":"R-1 Village","exact":[]},"report.variances":{"text":"the rear setback and lot coverage standards","exact":[]},"house.width":{"text":"30 ft","exact":[]},"house.depth":{"text":"38 ft","exact":[]},"house.height":{"text":"27 ft","exact":[]},"house.area":{"text":"1,140 sq ft","exact":[11400000]},"house.front":{"text":"22 ft","exact":[]},"house.left":{"text":"5.5 ft","exact":[]},"house.right":{"text":"28.51 ft","exact":[]},"house.rear":{"text":"50.07 ft","exact":[]},"garage.width":{"text":"13 ft","exact":[]},"garage.depth":{"text":"22 ft","exact":[]},"garage.height":{"text":"13 ft","exact":[]},"garage.area":{"text":"286 sq ft","exact":[2860000]},"garage.front":{"text":"44 ft","exact":[]},"garage.left":{"text":"42 ft","exact":[]},"garage.right":{"text":"9.01 ft","exact":[]},"garage.rear":{"text":"44.07 ft","exact":[]},"shed.width":{"text":"10 ft","exact":[]},"shed.depth":{"text":"8 ft","exact":[]},"shed.height":{"text":"9 ft","exact":[]},"shed.area":{"text":"80 sq ft","exact":[800000]},"shed.front":{"text":"74 ft","exact":[]},"shed.left":{"text":"52 ft","exact":[]},"shed.right":{"text":"2.01 ft","exact":[]},"shed.rear":{"text":"28.07 ft","exact":[]},"addition.width":{"text":"24.02 ft","exact":[]},"addition.depth":{"text":"31.5 ft","exact":[]},"addition.height":{"text":"16 ft","exact":[]},"addition.area":{"text":"756.63 sq ft","exact":[7566300]},"addition.front":{"text":"60 ft","exact":[]},"addition.left":{"text":"11 ft","exact":[]},"addition.right":{"text":"28.99 ft","exact":[]},"addition.rear":{"text":"18.57 ft","exact":[]}}}]}]},"is_final":true}
