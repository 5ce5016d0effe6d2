{"start":{"rows":[{"id":0,"name":"Row 1","stacks":[{"boxes":[{"id":97,"name":"a","kind":"other","is_heavy":false,"is_fragile":true,"is_starred":false,"things":[]},{"id":98,"name":"b","kind":"other","is_heavy":true,"is_fragile":false,"is_starred":false,"things":[]}]},{"boxes":[{"id":99,"name":"c","kind":"fabric","is_heavy":false,"is_fragile":false,"is_starred":false,"things":[{"name":"Ribbon","is_starred":true}]}]}]},{"id":1,"name":"Row 2","stacks":[]}]},"moves":[{"box":[{"row":0,"depth":0,"level":0},{"floor":{"row":1,"depth":0}}]},{"stack":[{"row":0,"depth":1},{"row":0,"depth":0}]},{"box":[{"row":0,"depth":1,"level":0},{"into":{"row":1,"depth":0,"level":1}}]}],"unit":{"rows":[{"id":0,"name":"Row 1","stacks":[{"boxes":[{"id":99,"name":"c","kind":"fabric","is_heavy":false,"is_fragile":false,"is_starred":false,"things":[{"name":"Ribbon","is_starred":true}]}]}]},{"id":1,"name":"Row 2","stacks":[{"boxes":[{"id":97,"name":"a","kind":"other","is_heavy":false,"is_fragile":true,"is_starred":false,"things":[]},{"id":98,"name":"b","kind":"other","is_heavy":true,"is_fragile":false,"is_starred":false,"things":[]}]}]}]}}
