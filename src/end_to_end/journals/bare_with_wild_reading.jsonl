[{"event":"requested","number":0,"subject":"reference"}]
[{"event":"fired","time":1000,"number":0},{"event":"settled","number":0,"finding":{"atoms":693,"readings":{"laser":1.5}}}]
[{"event":"requested","number":1,"subject":"a"},{"event":"requested","number":2,"subject":"a"},{"event":"requested","number":3,"subject":"reference"}]
[{"event":"fired","time":4000,"number":1},{"event":"settled","number":1,"finding":{"fault":"doubtful","note":"laser read 9, which is out of range","atoms":693,"readings":{"laser":9}}}]
[{"event":"fired","time":7000,"number":2},{"event":"settled","number":2,"finding":{"atoms":693,"readings":{"laser":1.5}}}]
[{"event":"fired","time":10000,"number":3},{"event":"settled","number":3,"finding":{"atoms":693,"readings":{"laser":1.5}}}]
