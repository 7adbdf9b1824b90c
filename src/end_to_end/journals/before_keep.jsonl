{"crc":"ba3f69f3","after":"00000000","entries":[{"event":"setup","timing":{"atoms_ms":100,"probe_ms":300,"dark_ms":500,"tolerance_ms":20,"wait_ms":5000},"instruments":["laser"],"scale":{"atoms_per_pixel":1000,"region":{"left":0,"top":0,"width":1,"height":1},"light_region":{"left":1,"top":0,"width":1,"height":1}}},{"event":"requested","number":0,"subject":"reference"}]}
{"crc":"5a68cb34","after":"e39a59b9","entries":[{"event":"fired","time":1000,"number":0},{"event":"seen","time":1100},{"event":"seen","time":1300},{"event":"seen","time":1500},{"event":"seen","time":1000,"reading":{"instrument":"laser","value":1.5}}]}
{"crc":"4571f536","after":"99e602a6","entries":[{"event":"settled","number":0,"finding":{"note":"","atoms":693,"light":{"atoms":64,"probe":64},"readings":{"laser":1.5}}},{"event":"requested","number":1,"subject":"a"},{"event":"requested","number":2,"subject":"a"},{"event":"requested","number":3,"subject":"reference"}]}
{"crc":"12edc85e","after":"b51686cf","entries":[{"event":"fired","time":4000,"number":1},{"event":"seen","time":4100},{"event":"seen","time":4300},{"event":"seen","time":4500},{"event":"seen","time":4000,"reading":{"instrument":"laser","value":1.5}},{"event":"requested","number":4,"subject":"a"}]}
{"crc":"37825f4d","after":"7fe14783","entries":[{"event":"settled","number":1,"finding":{"note":"","atoms":1386,"light":{"atoms":64,"probe":64},"readings":{"laser":1.5}}}]}
{"crc":"fe74d218","after":"bcbdebcc","entries":[{"event":"fired","time":7000,"number":2},{"event":"seen","time":7100},{"event":"seen","time":7300},{"event":"seen","time":7500},{"event":"seen","time":7000,"reading":{"instrument":"laser","value":9.5}},{"event":"requested","number":5,"subject":"a"}]}
{"crc":"bafacaf2","after":"5235b3cd","entries":[{"event":"settled","number":2,"finding":{"fault":"doubtful","note":"laser read 9.5, which is out of range","atoms":1163,"light":{"atoms":64,"probe":64},"readings":{"laser":9.5}}}]}
{"crc":"654468e0","after":"f4502153","entries":[{"event":"fired","time":10000,"number":3},{"event":"seen","time":10100},{"event":"seen","time":10300},{"event":"seen","time":10500},{"event":"seen","time":10000,"reading":{"instrument":"laser","value":1.5}},{"event":"requested","number":6,"subject":"reference"}]}
{"crc":"f7b6e6d9","after":"2f757461","entries":[{"event":"settled","number":3,"finding":{"note":"","atoms":693,"light":{"atoms":64,"probe":64},"readings":{"laser":1.5}}}]}
{"crc":"7f587d15","after":"31cc02c1","entries":[{"event":"fired","time":13000,"number":4},{"event":"seen","time":13100},{"event":"seen","time":13300},{"event":"seen","time":13500},{"event":"seen","time":13000,"reading":{"instrument":"laser","value":9.5}},{"event":"requested","number":7,"subject":"a"}]}
{"crc":"034040d3","after":"20bbda96","entries":[{"event":"settled","number":4,"finding":{"fault":"doubtful","note":"the probe light changed too much","atoms":1386,"light":{"atoms":80,"probe":64},"readings":{"laser":9.5}}}]}
{"crc":"7e9a2f24","after":"76268f24","entries":[{"event":"fired","time":16000,"number":5},{"event":"requested","number":8,"subject":"a"}]}
{"crc":"43c988fe","after":"aee80281","entries":[{"event":"seen","time":16100},{"event":"seen","time":16300},{"event":"seen","time":16500},{"event":"seen","time":16000,"reading":{"instrument":"laser","value":1.5}}]}
{"crc":"afd52906","after":"13c2d6e0","entries":[{"event":"settled","number":5,"finding":{"note":"","atoms":1269,"light":{"atoms":64,"probe":64},"readings":{"laser":1.5}}}]}
{"crc":"a3fe6455","after":"4ed010b4","entries":[{"event":"fired","time":19000,"number":6},{"event":"seen","time":19100},{"event":"seen","time":19300},{"event":"seen","time":19500},{"event":"seen","time":19000,"reading":{"instrument":"laser","value":1.5}},{"event":"requested","number":9,"subject":"reference"}]}
{"crc":"51e5014d","after":"9910de03","entries":[{"event":"settled","number":6,"finding":{"note":"","atoms":693,"light":{"atoms":64,"probe":64},"readings":{"laser":1.5}}}]}
