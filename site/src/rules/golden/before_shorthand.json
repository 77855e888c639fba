{"details":{"number":"","address":"","applicant":"","project":"","planner":""},"facts":{"districts":[{"name":"R-1 Village","front":2000,"side":800,"rear":2500,"height":3000,"coverage":3000}],"zoned":0,"plan_sets":[{"note":"","plans":{"lot":{"width":6400,"depth":11000},"structures":[{"handle":"house","name":"House","fate":"kept","left":550,"front":2200,"width":3000,"depth":3800,"height":2700}]}}],"in_force":0},"writing":{"sections":[{"id":1,"title":"Request","kind":"summary"},{"id":2,"title":"Site and compliance","kind":"compliance"},{"id":3,"title":"Analysis","kind":"prose"},{"id":4,"title":"Existing breaches","kind":"existing"},{"id":5,"title":"Findings","kind":"findings"},{"id":6,"title":"Recommendation","kind":"prose"},{"id":7,"title":"Record of revisions","kind":"revisions"}],"paragraphs":[{"id":1,"place":{"finding":["front","hardship"]},"text":"","readings":[]},{"id":2,"place":{"finding":["front","character"]},"text":"","readings":[]},{"id":3,"place":{"finding":["front","minimum"]},"text":"","readings":[]},{"id":4,"place":{"finding":["left","hardship"]},"text":"","readings":[]},{"id":5,"place":{"finding":["left","character"]},"text":"","readings":[]},{"id":6,"place":{"finding":["left","minimum"]},"text":"","readings":[]},{"id":7,"place":{"finding":["right","hardship"]},"text":"","readings":[]},{"id":8,"place":{"finding":["right","character"]},"text":"","readings":[]},{"id":9,"place":{"finding":["right","minimum"]},"text":"","readings":[]},{"id":10,"place":{"finding":["rear","hardship"]},"text":"","readings":[]},{"id":11,"place":{"finding":["rear","character"]},"text":"","readings":[]},{"id":12,"place":{"finding":["rear","minimum"]},"text":"","readings":[]},{"id":13,"place":{"finding":["height","hardship"]},"text":"","readings":[]},{"id":14,"place":{"finding":["height","character"]},"text":"","readings":[]},{"id":15,"place":{"finding":["height","minimum"]},"text":"","readings":[]},{"id":16,"place":{"finding":["coverage","hardship"]},"text":"","readings":[]},{"id":17,"place":{"finding":["coverage","character"]},"text":"","readings":[]},{"id":18,"place":{"finding":["coverage","minimum"]},"text":"","readings":[]},{"id":19,"place":{"section":3},"text":"It covers 1,140 sf and stands 50' from the rear of a lot @lot.depth deep.","readings":[{"name":"lot.depth","value":{"text":"110 ft","exact":[]}}]}]},"is_final":true}
