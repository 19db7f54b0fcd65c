{"plan":{"palette":{"dyes":[{"name":"Oat","red":234,"green":223,"blue":200},{"name":"Moss","red":125,"green":143,"blue":78},{"name":"Rust","red":181,"green":83,"blue":42},{"name":"Bark","red":84,"green":64,"blue":47},{"name":"Honey","red":223,"green":169,"blue":63},{"name":"Charcoal","red":69,"green":68,"blue":77},{"name":"Lavender","red":179,"green":162,"blue":216},{"name":"Denim","red":91,"green":127,"blue":176}]},"yarn":{"cells":[0,0,0,0,0,0,1,1,1,1,1,1,3,3,3,4,4,4,4,2,2,2,2,2,4,4,4,4,3,3,3]},"fold":{"width":93,"turn":1,"rows":109},"start":{"centered_on":2},"gauge":{"stitches":12,"rows":11},"measures":{},"chains_a_repeat":80},"work":{"plan":{"palette":{"dyes":[{"name":"Cream","red":248,"green":239,"blue":223},{"name":"Blush","red":240,"green":179,"blue":174},{"name":"Berry","red":178,"green":58,"blue":91},{"name":"Sage","red":143,"green":174,"blue":139},{"name":"Charcoal","red":69,"green":68,"blue":77},{"name":"Lavender","red":179,"green":162,"blue":216},{"name":"Denim","red":91,"green":127,"blue":176},{"name":"Pumpkin","red":226,"green":130,"blue":60}]},"yarn":{"cells":[0,0,0,0,0,1,1,1,1,2,2,2,2,2,1,1,1,1,0,0,0,0,0,3,3,3,3,3,3,3]},"fold":{"width":89,"turn":2,"rows":91},"start":{"centered_on":2},"gauge":{"stitches":12,"rows":11},"measures":{"repeat_inches":100,"skein_yards":200},"chains_a_repeat":60},"rows_done":14,"marks":[[203,0],[409,3],[484,2],[728,1],[729,0],[732,0],[733,3],[738,3],[739,0],[742,0],[743,1],[746,1],[747,2],[751,2],[752,1],[755,1],[756,0],[760,0],[761,3],[767,3],[768,0],[772,0],[773,1],[776,1],[777,2],[781,2],[782,1],[785,1],[786,0],[790,0],[791,3],[797,3],[798,0],[802,0],[803,1],[806,1],[807,2],[811,2],[812,1],[815,1],[816,0],[918,3]],"recorded":[{"fix":{"shade":0,"from":729,"to":733,"painted":5,"extra":-1},"cell":18},{"fix":{"shade":3,"from":733,"to":739,"painted":7,"extra":-1},"cell":23},{"fix":{"shade":0,"from":739,"to":743,"painted":5,"extra":-1},"cell":0}],"joined":{"skein":2,"row":5},"is_counted":true,"unfixed_after":11},"stash":{"plans":[{"palette":{"dyes":[{"name":"Cream","red":248,"green":239,"blue":223},{"name":"Blush","red":240,"green":179,"blue":174},{"name":"Berry","red":178,"green":58,"blue":91},{"name":"Sage","red":143,"green":174,"blue":139},{"name":"Charcoal","red":69,"green":68,"blue":77},{"name":"Lavender","red":179,"green":162,"blue":216},{"name":"Denim","red":91,"green":127,"blue":176},{"name":"Pumpkin","red":226,"green":130,"blue":60}]},"yarn":{"cells":[0,0,0,0,0,1,1,1,1,2,2,2,2,2,1,1,1,1,0,0,0,0,0,3,3,3,3,3,3,3,3]},"fold":{"width":89,"turn":2,"rows":91},"start":{"centered_on":2},"gauge":{"stitches":12,"rows":11},"measures":{"repeat_inches":108,"skein_yards":236},"chains_a_repeat":75}]}}