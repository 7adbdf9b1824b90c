{"crc":"8c0b6bf8","after":"00000000","entries":[{"event":"setup","timing":{"atoms_ms":100,"probe_ms":300,"dark_ms":500,"tolerance_ms":20,"wait_ms":5000},"instruments":["laser"],"scale":{"atoms_per_pixel":1000}},{"event":"requested","number":0,"subject":"reference"}]}
{"crc":"19f43b82","after":"ee2e4152","entries":[{"event":"fired","time":1000,"number":0},{"event":"seen","time":1100},{"event":"seen","time":1300},{"event":"seen","time":1500},{"event":"seen","time":1000,"reading":{"instrument":"laser","value":1.5}}]}
{"crc":"98029b34","after":"79763fcf","entries":[{"event":"settled","number":0,"finding":{"note":"","atoms":693,"size":{"width":1,"height":1},"readings":{"laser":1.5}}},{"event":"sized","number":0,"size":{"width":1,"height":1}},{"event":"requested","number":1,"subject":"a"},{"event":"requested","number":2,"subject":"a"},{"event":"requested","number":3,"subject":"reference"},{"event":"requested","number":4,"subject":"a"}]}
{"crc":"259986a4","after":"ea7e60c3","entries":[{"event":"fired","time":4000,"number":1},{"event":"seen","time":4100},{"event":"seen","time":4300},{"event":"seen","time":4500},{"event":"seen","time":4000,"reading":{"instrument":"laser","value":9}},{"event":"requested","number":5,"subject":"reference"}]}
{"crc":"0f76d908","after":"6e2e9a2e","entries":[{"event":"settled","number":1,"finding":{"fault":"doubtful","note":"laser read 9, which is out of range","atoms":916,"size":{"width":1,"height":1},"readings":{"laser":9}}}]}
{"crc":"53870a71","after":"5605ec3b","entries":[{"event":"fired","time":7000,"number":2},{"event":"seen","time":7100},{"event":"seen","time":7300},{"event":"seen","time":7500},{"event":"seen","time":7000,"reading":{"instrument":"laser","value":9}},{"event":"requested","number":6,"subject":"a"}]}
{"crc":"09860392","after":"15e0d54c","entries":[{"event":"settled","number":2,"finding":{"fault":"doubtful","note":"laser read 9, which is out of range","atoms":693,"size":{"width":1,"height":1},"readings":{"laser":9}}}]}
{"crc":"9de56a8a","after":"0a2f2806","entries":[{"event":"fired","time":10000,"number":3},{"event":"seen","time":7700},{"event":"seen","time":10100},{"event":"seen","time":10300},{"event":"seen","time":10500},{"event":"seen","time":10000,"reading":{"instrument":"laser","value":1.5}},{"event":"requested","number":7,"subject":"a"}]}
{"crc":"b481898a","after":"8b0725c2","entries":[{"event":"settled","number":3,"finding":{"note":"","atoms":693,"size":{"width":1,"height":1},"readings":{"laser":1.5}}}]}
