[{"event":"requested","number":0,"subject":"reference"},{"event":"requested","number":1,"subject":"reference"},{"event":"requested","number":2,"subject":"a"},{"event":"requested","number":3,"subject":"reference"}]
[{"event":"fired","time":1000,"number":0}]
[{"event":"fired","time":4000,"number":1},{"event":"settled","number":1,"finding":{"atoms":693}}]
[{"event":"fired","time":7000,"number":2},{"event":"settled","number":2,"finding":{"atoms":693}}]
[{"event":"fired","time":10000,"number":3},{"event":"settled","number":3,"finding":{"atoms":693}}]
