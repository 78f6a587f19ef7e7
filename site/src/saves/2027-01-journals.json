{"open":"Your own hill","diaries":{},"journals":{"The twins":{"changes":[{"add":[0,{"job":{"place":"peat"},"tile":11}]},{"add":[0,{"job":{"place":"chalk"},"tile":12}]},"rain","rain","rain","rain"],"season":4},"Your own hill":{"changes":[{"add":[0,{"job":{"place":"drain"},"tile":6}]},{"add":[0,{"job":{"place":"drain"},"tile":11}]},{"add":[0,{"job":{"take_back":"drain"},"tile":11}]},"rain",{"add":[1,{"job":{"terrace":"left"},"tile":12}]},{"add":[1,{"job":{"terrace":"right"},"tile":12}]},{"add":[1,{"job":"level","tile":12}]},{"add":[1,{"job":{"dig_in":"clay"},"tile":6}]},{"add":[1,{"job":"clear","tile":0}]},{"strike":[1,2]},"rain"],"season":1}},"pleased":["The twins"],"shows_loss":false}