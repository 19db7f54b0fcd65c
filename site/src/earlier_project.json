{"plan":{"palette":{"dyes":[{"name":"Cream","red":248,"green":239,"blue":223},{"name":"Blush","red":240,"green":179,"blue":174},{"name":"Berry","red":178,"green":58,"blue":91},{"name":"Sage","red":143,"green":174,"blue":139},{"name":"Charcoal","red":69,"green":68,"blue":77},{"name":"Lavender","red":179,"green":162,"blue":216},{"name":"Denim","red":91,"green":127,"blue":176},{"name":"Pumpkin","red":226,"green":130,"blue":60}]},"yarn":{"cells":[0,0,0,0,0,1,1,1,1,2,2,2,2,2,1,1,1,1,0,0,0,0,0,3,3,3,3,3,3,3,3,3,3]},"fold":{"width":89,"turn":2,"rows":91},"start":{"centered_on":2},"gauge":{"stitches":12,"rows":11}},"work":{"plan":{"palette":{"dyes":[{"name":"Cream","red":248,"green":239,"blue":223},{"name":"Blush","red":240,"green":179,"blue":174},{"name":"Berry","red":178,"green":58,"blue":91},{"name":"Sage","red":143,"green":174,"blue":139},{"name":"Charcoal","red":69,"green":68,"blue":77},{"name":"Lavender","red":179,"green":162,"blue":216},{"name":"Denim","red":91,"green":127,"blue":176},{"name":"Pumpkin","red":226,"green":130,"blue":60}]},"yarn":{"cells":[0,0,0,0,0,1,1,1,1,2,2,2,2,2,1,1,1,1,0,0,0,0,0,3,3,3,3,3,3,3,3,3,3]},"fold":{"width":89,"turn":2,"rows":91},"start":{"centered_on":2},"gauge":{"stitches":12,"rows":11}},"rows_done":40,"marks":[[3119,2],[3322,1],[3394,0]]}}
