{"start":{"rows":[{"id":0,"name":"Left wall","stacks":[{"boxes":[{"id":1,"name":"Chair sashes","kind":"fabric","is_heavy":false,"is_fragile":false,"is_starred":false,"things":[{"name":"Blush organza","is_starred":false},{"name":"Sage velvet","is_starred":false}]},{"id":2,"name":"Paper lanterns","kind":"party","is_heavy":false,"is_fragile":false,"is_starred":false,"things":[{"name":"White globes","is_starred":false},{"name":"Honeycomb bells","is_starred":false}]},{"id":3,"name":"Tablecloths","kind":"fabric","is_heavy":true,"is_fragile":false,"is_starred":false,"things":[{"name":"Ivory rounds","is_starred":false},{"name":"Banquet cloths","is_starred":false}]}]},{"boxes":[{"id":4,"name":"Bud vases","kind":"glass","is_heavy":false,"is_fragile":true,"is_starred":false,"things":[{"name":"Amber bottles","is_starred":false},{"name":"Milk glass","is_starred":false}]},{"id":5,"name":"Silk flowers","kind":"flowers","is_heavy":false,"is_fragile":false,"is_starred":false,"things":[{"name":"Peonies","is_starred":false},{"name":"Wisteria","is_starred":false},{"name":"Garden roses","is_starred":false}]},{"id":6,"name":"Pillar candles","kind":"candles","is_heavy":true,"is_fragile":false,"is_starred":false,"things":[{"name":"Ivory pillars","is_starred":false},{"name":"Tea lights","is_starred":false}]}]},{"boxes":[{"id":7,"name":"Brass lanterns","kind":"candles","is_heavy":false,"is_fragile":false,"is_starred":false,"things":[{"name":"Tall lanterns","is_starred":false},{"name":"Shepherd's hooks","is_starred":false}]},{"id":8,"name":"String lights","kind":"lights","is_heavy":false,"is_fragile":false,"is_starred":false,"things":[{"name":"Fairy lights","is_starred":true},{"name":"Festoon bulbs","is_starred":false},{"name":"Extension cords","is_starred":true}]},{"id":9,"name":"Arch bases","kind":"hardware","is_heavy":true,"is_fragile":false,"is_starred":false,"things":[{"name":"Steel plates","is_starred":false},{"name":"Wing nuts","is_starred":false}]}]}]},{"id":1,"name":"Middle","stacks":[{"boxes":[{"id":10,"name":"Send-off kit","kind":"party","is_heavy":false,"is_fragile":false,"is_starred":false,"things":[{"name":"Confetti cones","is_starred":false},{"name":"Bubble wands","is_starred":false}]},{"id":11,"name":"Table signs","kind":"signs","is_heavy":false,"is_fragile":false,"is_starred":false,"things":[{"name":"Table numbers","is_starred":true},{"name":"Place card holders","is_starred":false}]},{"id":12,"name":"Easels","kind":"signs","is_heavy":false,"is_fragile":false,"is_starred":false,"things":[{"name":"Gold easel","is_starred":false},{"name":"Chalkboard","is_starred":false}]}]},{"boxes":[{"id":13,"name":"Cake table","kind":"tableware","is_heavy":false,"is_fragile":true,"is_starred":false,"things":[{"name":"Glass cake stand","is_starred":true},{"name":"Cake knife","is_starred":false}]},{"id":14,"name":"Napkins","kind":"fabric","is_heavy":false,"is_fragile":false,"is_starred":false,"things":[{"name":"Dusty blue linen","is_starred":false},{"name":"Napkin rings","is_starred":false}]},{"id":15,"name":"Gold chargers","kind":"tableware","is_heavy":true,"is_fragile":false,"is_starred":false,"things":[{"name":"Beaded plates","is_starred":false},{"name":"Gold cutlery","is_starred":false}]}]},{"boxes":[{"id":16,"name":"Winter wreaths","kind":"greenery","is_heavy":false,"is_fragile":false,"is_starred":false,"things":[{"name":"Fir garlands","is_starred":false},{"name":"Pine cones","is_starred":false}]},{"id":17,"name":"Sandbags","kind":"hardware","is_heavy":true,"is_fragile":false,"is_starred":false,"things":[{"name":"Tent weights","is_starred":false}]}]}]},{"id":2,"name":"Right wall","stacks":[{"boxes":[{"id":18,"name":"Coupes","kind":"glass","is_heavy":false,"is_fragile":true,"is_starred":false,"things":[{"name":"Champagne tower","is_starred":false},{"name":"Drip tray","is_starred":false}]},{"id":19,"name":"Aisle runners","kind":"fabric","is_heavy":false,"is_fragile":false,"is_starred":false,"things":[{"name":"Jute runner","is_starred":false},{"name":"Vintage rugs","is_starred":false}]},{"id":20,"name":"Tool chest","kind":"hardware","is_heavy":true,"is_fragile":false,"is_starred":false,"things":[{"name":"Staple gun","is_starred":false},{"name":"Zip ties","is_starred":false},{"name":"Floral wire","is_starred":false}]}]},{"boxes":[{"id":21,"name":"Neon sign","kind":"lights","is_heavy":false,"is_fragile":true,"is_starred":false,"things":[{"name":"Better Together","is_starred":false},{"name":"Dimmer","is_starred":false}]},{"id":22,"name":"Garlands","kind":"greenery","is_heavy":false,"is_fragile":false,"is_starred":false,"things":[{"name":"Eucalyptus","is_starred":true},{"name":"Olive branches","is_starred":false},{"name":"Ivy","is_starred":false}]},{"id":23,"name":"Drapes","kind":"fabric","is_heavy":false,"is_fragile":false,"is_starred":false,"things":[{"name":"White chiffon","is_starred":false},{"name":"Tiebacks","is_starred":false}]}]},{"boxes":[{"id":24,"name":"Disco balls","kind":"party","is_heavy":false,"is_fragile":true,"is_starred":false,"things":[{"name":"Mirror balls","is_starred":false},{"name":"Motor","is_starred":false}]},{"id":25,"name":"Gilt mirror","kind":"signs","is_heavy":true,"is_fragile":true,"is_starred":false,"things":[{"name":"Seating chart mirror","is_starred":false},{"name":"Paint pens","is_starred":false}]}]}]}]},"moves":[{"box":[{"row":0,"depth":2,"level":1},{"into":{"row":0,"depth":0,"level":0}}]}],"unit":{"rows":[{"id":0,"name":"Left wall","stacks":[{"boxes":[{"id":8,"name":"String lights","kind":"lights","is_heavy":false,"is_fragile":false,"is_starred":false,"things":[{"name":"Fairy lights","is_starred":true},{"name":"Festoon bulbs","is_starred":false},{"name":"Extension cords","is_starred":true}]},{"id":1,"name":"Chair sashes","kind":"fabric","is_heavy":false,"is_fragile":false,"is_starred":false,"things":[{"name":"Blush organza","is_starred":false},{"name":"Sage velvet","is_starred":false}]},{"id":2,"name":"Paper lanterns","kind":"party","is_heavy":false,"is_fragile":false,"is_starred":false,"things":[{"name":"White globes","is_starred":false},{"name":"Honeycomb bells","is_starred":false}]},{"id":3,"name":"Tablecloths","kind":"fabric","is_heavy":true,"is_fragile":false,"is_starred":false,"things":[{"name":"Ivory rounds","is_starred":false},{"name":"Banquet cloths","is_starred":false}]}]},{"boxes":[{"id":4,"name":"Bud vases","kind":"glass","is_heavy":false,"is_fragile":true,"is_starred":false,"things":[{"name":"Amber bottles","is_starred":false},{"name":"Milk glass","is_starred":false}]},{"id":5,"name":"Silk flowers","kind":"flowers","is_heavy":false,"is_fragile":false,"is_starred":false,"things":[{"name":"Peonies","is_starred":false},{"name":"Wisteria","is_starred":false},{"name":"Garden roses","is_starred":false}]},{"id":6,"name":"Pillar candles","kind":"candles","is_heavy":true,"is_fragile":false,"is_starred":false,"things":[{"name":"Ivory pillars","is_starred":false},{"name":"Tea lights","is_starred":false}]}]},{"boxes":[{"id":7,"name":"Brass lanterns","kind":"candles","is_heavy":false,"is_fragile":false,"is_starred":false,"things":[{"name":"Tall lanterns","is_starred":false},{"name":"Shepherd's hooks","is_starred":false}]},{"id":9,"name":"Arch bases","kind":"hardware","is_heavy":true,"is_fragile":false,"is_starred":false,"things":[{"name":"Steel plates","is_starred":false},{"name":"Wing nuts","is_starred":false}]}]}]},{"id":1,"name":"Middle","stacks":[{"boxes":[{"id":10,"name":"Send-off kit","kind":"party","is_heavy":false,"is_fragile":false,"is_starred":false,"things":[{"name":"Confetti cones","is_starred":false},{"name":"Bubble wands","is_starred":false}]},{"id":11,"name":"Table signs","kind":"signs","is_heavy":false,"is_fragile":false,"is_starred":false,"things":[{"name":"Table numbers","is_starred":true},{"name":"Place card holders","is_starred":false}]},{"id":12,"name":"Easels","kind":"signs","is_heavy":false,"is_fragile":false,"is_starred":false,"things":[{"name":"Gold easel","is_starred":false},{"name":"Chalkboard","is_starred":false}]}]},{"boxes":[{"id":13,"name":"Cake table","kind":"tableware","is_heavy":false,"is_fragile":true,"is_starred":false,"things":[{"name":"Glass cake stand","is_starred":true},{"name":"Cake knife","is_starred":false}]},{"id":14,"name":"Napkins","kind":"fabric","is_heavy":false,"is_fragile":false,"is_starred":false,"things":[{"name":"Dusty blue linen","is_starred":false},{"name":"Napkin rings","is_starred":false}]},{"id":15,"name":"Gold chargers","kind":"tableware","is_heavy":true,"is_fragile":false,"is_starred":false,"things":[{"name":"Beaded plates","is_starred":false},{"name":"Gold cutlery","is_starred":false}]}]},{"boxes":[{"id":16,"name":"Winter wreaths","kind":"greenery","is_heavy":false,"is_fragile":false,"is_starred":false,"things":[{"name":"Fir garlands","is_starred":false},{"name":"Pine cones","is_starred":false}]},{"id":17,"name":"Sandbags","kind":"hardware","is_heavy":true,"is_fragile":false,"is_starred":false,"things":[{"name":"Tent weights","is_starred":false}]}]}]},{"id":2,"name":"Right wall","stacks":[{"boxes":[{"id":18,"name":"Coupes","kind":"glass","is_heavy":false,"is_fragile":true,"is_starred":false,"things":[{"name":"Champagne tower","is_starred":false},{"name":"Drip tray","is_starred":false}]},{"id":19,"name":"Aisle runners","kind":"fabric","is_heavy":false,"is_fragile":false,"is_starred":false,"things":[{"name":"Jute runner","is_starred":false},{"name":"Vintage rugs","is_starred":false}]},{"id":20,"name":"Tool chest","kind":"hardware","is_heavy":true,"is_fragile":false,"is_starred":false,"things":[{"name":"Staple gun","is_starred":false},{"name":"Zip ties","is_starred":false},{"name":"Floral wire","is_starred":false}]}]},{"boxes":[{"id":21,"name":"Neon sign","kind":"lights","is_heavy":false,"is_fragile":true,"is_starred":false,"things":[{"name":"Better Together","is_starred":false},{"name":"Dimmer","is_starred":false}]},{"id":22,"name":"Garlands","kind":"greenery","is_heavy":false,"is_fragile":false,"is_starred":false,"things":[{"name":"Eucalyptus","is_starred":true},{"name":"Olive branches","is_starred":false},{"name":"Ivy","is_starred":false}]},{"id":23,"name":"Drapes","kind":"fabric","is_heavy":false,"is_fragile":false,"is_starred":false,"things":[{"name":"White chiffon","is_starred":false},{"name":"Tiebacks","is_starred":false}]}]},{"boxes":[{"id":24,"name":"Disco balls","kind":"party","is_heavy":false,"is_fragile":true,"is_starred":false,"things":[{"name":"Mirror balls","is_starred":false},{"name":"Motor","is_starred":false}]},{"id":25,"name":"Gilt mirror","kind":"signs","is_heavy":true,"is_fragile":true,"is_starred":false,"things":[{"name":"Seating chart mirror","is_starred":false},{"name":"Paint pens","is_starred":false}]}]}]}]}}