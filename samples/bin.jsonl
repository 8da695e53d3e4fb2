{"grasps":[{"object":"bolt","score":0.9,"footprint":{"x":{"from":0,"to":40},"y":{"from":0,"to":20}}},{"object":"nut","score":0.8,"footprint":{"x":{"from":30,"to":70},"y":{"from":10,"to":30}}},{"object":"washer","score":0.6,"footprint":{"x":{"from":40,"to":80},"y":{"from":-15,"to":5}}}]}
{"grasps":[{"object":"gear","score":0.9,"footprint":{"x":{"from":100,"to":140},"y":{"from":50,"to":70}},"reach":["left"],"pick_fails":true},{"object":"nut","score":0.8,"footprint":{"x":{"from":130,"to":170},"y":{"from":60,"to":80}},"reach":["right"]},{"object":"gear","score":0.4,"footprint":{"x":{"from":90,"to":110},"y":{"from":40,"to":80}},"reach":["left"]}]}
{"grasps":[{"object":"gear","score":0.9,"footprint":{"x":{"from":100,"to":140},"y":{"from":50,"to":70}},"reach":["left"],"pick_fails":true},{"object":"nut","score":0.8,"footprint":{"x":{"from":130,"to":170},"y":{"from":60,"to":80}},"reach":["right"]},{"object":"gear","score":0.4,"footprint":{"x":{"from":90,"to":110},"y":{"from":40,"to":80}},"reach":["left"]}]}
