{"crc":"cc743095","after":"00000000","entries":[{"event":"setup","timing":{"atoms_ms":100,"probe_ms":300,"dark_ms":500,"tolerance_ms":20,"wait_ms":5000},"instruments":[],"scale":{"atoms_per_pixel":1000,"region":{"left":0,"top":0,"width":2,"height":1}}},{"event":"requested","number":0,"subject":"reference"}]}
{"crc":"f7f8ca34","after":"80b8443c","entries":[{"event":"fired","time":1000,"number":0},{"event":"seen","time":1100},{"event":"seen","time":1300},{"event":"seen","time":1500}]}
{"crc":"5869268e","after":"17a90fe3","entries":[{"event":"settled","number":0,"finding":{"note":"","atoms":494,"readings":{}}},{"event":"requested","number":1,"subject":"a"},{"event":"requested","number":2,"subject":"b"},{"event":"requested","number":3,"subject":"a"},{"event":"requested","number":4,"subject":"a"},{"event":"requested","number":5,"subject":"a"},{"event":"requested","number":6,"subject":"a"},{"event":"requested","number":7,"subject":"reference"}]}
{"crc":"e8845d18","after":"c83f223c","entries":[{"event":"fired","time":4000,"number":1},{"event":"fired","time":7000,"number":2},{"event":"fired","time":10000,"number":3},{"event":"fired","time":13000,"number":4},{"event":"fired","time":16000,"number":5},{"event":"fired","time":19000,"number":6},{"event":"fired","time":22000,"number":7},{"event":"seen","time":4100},{"event":"seen","time":4300},{"event":"seen","time":4500},{"event":"seen","time":7100},{"event":"seen","time":7300},{"event":"seen","time":7500},{"event":"seen","time":10100},{"event":"seen","time":10300},{"event":"seen","time":10500},{"event":"seen","time":13100},{"event":"seen","time":13300},{"event":"seen","time":13500},{"event":"seen","time":16100},{"event":"seen","time":16300},{"event":"seen","time":16500},{"event":"seen","time":19100},{"event":"seen","time":19300},{"event":"seen","time":19500},{"event":"seen","time":22100},{"event":"seen","time":22300},{"event":"seen","time":22500}]}
{"crc":"402db39a","after":"afddf51f","entries":[{"event":"settled","number":1,"finding":{"note":"","atoms":2079,"readings":{}}},{"event":"settled","number":2,"finding":{"note":"","atoms":1386,"readings":{}}},{"event":"settled","number":3,"finding":{"note":"","atoms":1633,"readings":{}}},{"event":"settled","number":4,"finding":{"note":"","atoms":1633,"readings":{}}},{"event":"settled","number":6,"finding":{"note":"","atoms":693,"readings":{}}},{"event":"settled","number":7,"finding":{"note":"","atoms":494,"readings":{}}},{"event":"settled","number":5,"finding":{"note":"","atoms":2655,"readings":{}}}]}
