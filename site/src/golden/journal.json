{"island":3,"moves":[{"plant":0},"make_camp","begin_next_day",{"plant":12052},{"plant":23404},{"plant":35259},{"plant":50111},{"plant":61257},"begin_next_day",{"plant":4125},{"plant":8133},{"plant":11307},{"plant":14192},{"plant":20620},{"plant":24273},{"plant":31244},{"plant":38715},{"plant":44358},{"plant":49697},{"plant":53363},{"plant":59827},{"plant":68332},{"plant":74465},{"plant":78644},"begin_next_day",{"plant":1605},{"plant":2715},{"plant":3752},{"plant":4914},{"plant":6570},{"plant":7626},{"plant":9505},{"plant":10405},{"plant":12082},{"plant":13801},{"plant":17715},{"plant":18556},{"plant":20781},{"plant":22748},{"plant":24324},{"plant":25797},{"plant":27150},{"plant":30637},{"plant":31551},{"plant":32571},{"plant":34008},{"plant":36728},{"plant":38606},{"plant":40892},{"plant":44506},{"plant":47809},{"plant":49278},{"plant":50731},{"plant":52012},{"plant":53643},{"plant":56246},{"plant":59642},{"plant":60851},{"plant":62403},{"plant":63522},{"plant":64631},{"plant":67042},{"plant":68172},{"plant":69052},{"plant":70071},{"plant":75290},{"plant":77233},{"plant":78587},{"plant":80042},{"plant":81459},"begin_next_day",{"plant":421},{"plant":994},{"plant":1580},{"plant":2253},{"plant":2732},{"plant":3331},{"plant":3766},{"plant":4182},{"plant":4798},{"plant":5437},{"plant":5909},{"plant":6829},{"plant":7310},{"plant":7821},{"plant":8274},{"plant":9424},{"plant":9907},{"plant":10331},{"plant":11303},{"plant":11865},{"plant":12392},{"plant":13058},{"plant":13873},{"plant":14323},{"plant":16377},{"plant":17076},{"plant":17654},{"plant":18066},{"plant":18490},{"plant":19032},{"plant":19590},{"plant":20790},{"plant":21539},{"plant":22510},{"plant":22928},{"plant":23671},{"plant":24445},{"plant":25197},{"plant":25766},{"plant":26252},{"plant":26730},{"plant":27266},{"plant":28230},{"plant":28957},{"plant":29638},{"plant":30318},{"plant":30819},{"plant":31232},{"plant":32298},{"plant":32737},{"plant":33189},{"plant":33875},{"plant":34369},{"plant":34936},{"plant":36069},{"plant":36525},{"plant":36973},{"plant":37911},{"plant":38366},{"plant":38798},{"plant":39603},{"plant":41080},{"plant":41603},{"plant":42108},{"plant":43045},{"plant":43594},{"plant":44096},{"plant":45809},{"plant":47053},{"plant":47577},{"plant":48216},{"plant":48871},{"plant":49455},{"plant":50014},{"plant":50567},{"plant":51677},{"plant":52103},{"plant":52989},{"plant":53467},{"plant":54504},{"plant":55959},{"plant":57701},{"plant":59658},{"plant":60108},{"plant":60849},{"plant":61319},{"plant":62273},{"plant":62797},{"plant":63390},{"plant":64025},{"plant":64446},{"plant":64893},{"plant":65612},{"plant":67091},{"plant":67547},{"plant":68174},{"plant":68626},{"plant":69051},{"plant":69550},{"plant":70001},{"plant":70474},{"plant":70907},{"plant":71453},{"plant":72546},{"plant":74329},{"plant":75392},{"plant":76131},{"plant":77109},{"plant":77610},{"plant":78120},{"plant":78584},{"plant":79021},{"plant":79973},{"plant":80551},{"plant":81310}]}
