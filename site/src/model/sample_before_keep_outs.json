{"body":{"x":1000,"y":1000,"z":1200},"wings":{"panels":2,"panel_width":900,"panel_length":800,"boom":300},"angles":[0,45,90,135],"items":[
{"id":1,"name":"Star camera A","kind":"star_camera","spot":{"face":"plus_x","right":-220,"up":300},"aim":{"tilt":65,"azimuth":0},"width":140,"length":140,"height":240,"half_angle":35,"reach":2000,"operates":[{"deployed":0},{"deployed":45},{"deployed":90},{"deployed":135}]},
{"id":2,"name":"Star camera B","kind":"star_camera","spot":{"face":"plus_x","right":220,"up":-250},"aim":{"tilt":30,"azimuth":150},"width":140,"length":140,"height":240,"half_angle":25,"reach":2000,"operates":[{"deployed":0},{"deployed":45},{"deployed":90},{"deployed":135}]},
{"id":3,"name":"Downlink dish","kind":"antenna","spot":{"face":"plus_z","right":-190,"up":-240},"aim":{"tilt":40,"azimuth":180},"width":520,"length":400,"height":520,"half_angle":10,"reach":2000,"operates":[{"deployed":0},{"deployed":45},{"deployed":90},{"deployed":135}]},
{"id":4,"name":"Telescope","kind":"instrument","spot":{"face":"plus_z","right":250,"up":260},"aim":{"tilt":0,"azimuth":0},"width":260,"length":260,"height":320,"half_angle":10,"reach":2000,"operates":[{"deployed":0},{"deployed":45},{"deployed":90},{"deployed":135}]},
{"id":5,"name":"Radiator","kind":"radiator","spot":{"face":"minus_x","right":0,"up":100},"aim":{"tilt":0,"azimuth":0},"width":700,"length":500,"height":40,"half_angle":50,"reach":2000,"operates":["folded",{"deployed":0},{"deployed":45},{"deployed":90},{"deployed":135}]},
{"id":6,"name":"Main engine","kind":"thruster","spot":{"face":"minus_z","right":0,"up":0},"aim":{"tilt":0,"azimuth":0},"width":220,"length":100,"height":280,"half_angle":20,"reach":900,"operates":[{"deployed":0},{"deployed":45},{"deployed":90},{"deployed":135}]},
{"id":7,"name":"Trim thruster","kind":"thruster","spot":{"face":"plus_y","right":0,"up":520},"aim":{"tilt":14,"azimuth":0},"width":100,"length":100,"height":160,"half_angle":22,"reach":1400,"operates":["folded",{"deployed":0},{"deployed":45},{"deployed":90},{"deployed":135}]},
{"id":8,"name":"Launch beacon","kind":"antenna","spot":{"face":"minus_y","right":-150,"up":-480},"aim":{"tilt":0,"azimuth":0},"width":110,"length":400,"height":60,"half_angle":40,"reach":2000,"operates":["folded"]}]}
