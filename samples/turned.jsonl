{"grasps":[{"object":"bolt","score":0.9,"footprint":{"center":{"x":0,"y":0},"length":90,"width":20,"degrees":45},"reach":["left"]},{"object":"nut","score":0.8,"footprint":{"center":{"x":40,"y":0},"length":90,"width":20,"degrees":45},"reach":["right"]}]}
