{"thing_name":"coffee pot","rival":{"child":{"name":"Eino","looks":{"build":{"leg_bone":0.30783232947212674,"arm_bone":0.2230190008764393,"spine":0.41132967410571125,"girth":0.11075133695379952,"head":0.12436253585056194},"hat":"pigtails","wood":{"red":0.9490196078431372,"green":0.8274509803921568,"blue":0.6274509803921569},"paint":{"red":0.1843137254901961,"green":0.5607843137254902,"blue":0.4196078431372549},"has_smock":true}},"temper":"fidget","friend":{"name":"Ylva","looks":{"build":{"leg_bone":0.29527370123003716,"arm_bone":0.22388094287449975,"spine":0.43092917481931653,"girth":0.10254627203392624,"head":0.11668372259235298},"hat":"sun_hat","wood":{"red":0.9490196078431372,"green":0.8274509803921568,"blue":0.6274509803921569},"paint":{"red":0.1843137254901961,"green":0.5607843137254902,"blue":0.4196078431372549},"has_smock":true}}},"disguise":{"star":{"looks":{"build":{"leg_bone":0.30783232947212674,"arm_bone":0.2230190008764393,"spine":0.41132967410571125,"girth":0.11075133695379952,"head":0.12436253585056194},"hat":"pigtails","wood":{"red":0.9490196078431372,"green":0.8274509803921568,"blue":0.6274509803921569},"paint":{"red":0.1843137254901961,"green":0.5607843137254902,"blue":0.4196078431372549},"has_smock":true},"pose":{"hips":{"x":-0.18749632444165598,"y":0.5786619109872195,"z":0.08560307781635385},"heading":0.058879426452165554,"lean":-0.14741862410610998,"tilt":-0.1371846333785017,"nod":-0.16508064416696877,"look":-0.8415850303954716,"arms":[{"swing":0.0011497836140238818,"spread":0.7130910660303252,"twist":-1.5006219753411985,"bend":0.4159021343967695,"grip":{"tilt":2.5450822379112665,"dip":0.46078785252677845,"roll":0.5390063270578672,"hold":0.915494457538017}},{"swing":-0.36053382816133817,"spread":1.2648850174072446,"twist":1.2732339274419913,"bend":0.9540360658127508,"grip":{"tilt":-0.9193365800431288,"dip":0.5,"roll":-0.710820763752164,"hold":0.6045394686180102}}],"feet":[{"at":{"x":-0.09827496325474222,"y":0,"z":0.043485868272907256},"heading":0.058879426452165554,"point":0},{"at":{"x":-0.25787338163589724,"y":0,"z":0.3548964984150475},"heading":0.058879426452165554,"point":0}],"sleepy":0,"mouth":0},"props":["broom",null]},"help":{"beside":{"looks":{"build":{"leg_bone":0.29527370123003716,"arm_bone":0.22388094287449975,"spine":0.43092917481931653,"girth":0.10254627203392624,"head":0.11668372259235298},"hat":"sun_hat","wood":{"red":0.9490196078431372,"green":0.8274509803921568,"blue":0.6274509803921569},"paint":{"red":0.1843137254901961,"green":0.5607843137254902,"blue":0.4196078431372549},"has_smock":true},"pose":{"hips":{"x":-0.38682829683307135,"y":0.4698174791435316,"z":-0.08508133419531987},"heading":1.5288558426345766,"lean":1.6,"tilt":-0.03659614785189093,"nod":-0.8,"look":0.8569970822530248,"arms":[{"swing":3.0280867547135846,"spread":1.7,"twist":0.21922569728493985,"bend":1.4054508894170668,"grip":{"tilt":0.06068271284876845,"dip":0.47260844328612034,"roll":0.7731373328951149,"hold":0.04015049149214346}},{"swing":1.7915214364251564,"spread":0.5002310908644578,"twist":0.5788208758429773,"bend":1.4070936392520121,"grip":{"tilt":-3.4921726730182403,"dip":-0.5,"roll":-0.5960972959760341,"hold":0.09434484738652965}}],"feet":[{"at":{"x":-0.03247537061613313,"y":0,"z":-0.38646505771083106},"heading":1.5288558426345766,"point":0},{"at":{"x":-0.5506220984658295,"y":0,"z":0.23974318110244833},"heading":1.5288558426345766,"point":0}],"sleepy":0,"mouth":0},"props":["bucket",null]}}}}
{"thing_name":"reindeer","rival":{"child":{"name":"Sunna","looks":{"build":{"leg_bone":0.28019951615323385,"arm_bone":0.2117371231143278,"spine":0.3848108121296823,"girth":0.09994458094113486,"head":0.12504959932951823},"hat":"bobble_hat","wood":{"red":0.9490196078431372,"green":0.8274509803921568,"blue":0.6274509803921569},"paint":{"red":0.5764705882352941,"green":0.3137254901960784,"blue":0.6274509803921569},"has_smock":true}},"temper":"fidget","friend":{"name":"Runa","looks":{"build":{"leg_bone":0.24849594402245084,"arm_bone":0.1927677156938479,"spine":0.36651367771227644,"girth":0.10117957609610846,"head":0.12025754968195322},"hat":"pigtails","wood":{"red":0.9490196078431372,"green":0.8274509803921568,"blue":0.6274509803921569},"paint":{"red":0.5764705882352941,"green":0.3137254901960784,"blue":0.6274509803921569},"has_smock":false}}},"disguise":{"star":{"looks":{"build":{"leg_bone":0.28019951615323385,"arm_bone":0.2117371231143278,"spine":0.3848108121296823,"girth":0.09994458094113486,"head":0.12504959932951823},"hat":"bobble_hat","wood":{"red":0.9490196078431372,"green":0.8274509803921568,"blue":0.6274509803921569},"paint":{"red":0.5764705882352941,"green":0.3137254901960784,"blue":0.6274509803921569},"has_smock":true},"pose":{"hips":{"x":0.1337100164020383,"y":0.5900706980755578,"z":-0.028929172656072318},"heading":-1.2139218713959519,"lean":-0.34678656276548153,"tilt":0.03369129473415499,"nod":-0.8,"look":-0.6794435239291534,"arms":[{"swing":2.398012966502857,"spread":-0.27903455152224027,"twist":-1.321743416026756,"bend":1.0434923979289983,"grip":{"tilt":0.8179886999028243,"dip":0.456675115072024,"roll":0.331534961400136,"hold":0.46221671306427703}},{"swing":2.9622798977660674,"spread":-0.37949442202091166,"twist":-0.5472730597562329,"bend":0.8781393231493404,"grip":{"tilt":-0.3021770407757396,"dip":0.023636700655686207,"roll":-0.07712422456173926,"hold":0.9594795580484086}}],"feet":[{"at":{"x":0.25322196404478375,"y":0,"z":0.032627568677277945},"heading":-1.2139218713959519,"point":0},{"at":{"x":0.03749464190722595,"y":0,"z":-0.1419923006280463},"heading":-1.2139218713959519,"point":0}],"sleepy":0,"mouth":0},"props":["branch","branch"]},"help":{"beside":{"looks":{"build":{"leg_bone":0.24849594402245084,"arm_bone":0.1927677156938479,"spine":0.36651367771227644,"girth":0.10117957609610846,"head":0.12025754968195322},"hat":"pigtails","wood":{"red":0.9490196078431372,"green":0.8274509803921568,"blue":0.6274509803921569},"paint":{"red":0.5764705882352941,"green":0.3137254901960784,"blue":0.6274509803921569},"has_smock":false},"pose":{"hips":{"x":-0.580821808677659,"y":0.5328805409362213,"z":0.006269808531555511},"heading":2.1535732153004816,"lean":1.0423936598716796,"tilt":0.43106150989953235,"nod":0.6,"look":-0.6791499699067299,"arms":[{"swing":-0.7747569724230503,"spread":-0.23068321484273774,"twist":-1.5318621386609725,"bend":0.1984977378846237,"grip":{"tilt":0.29969302048260715,"dip":-0.004806932926233284,"roll":-0.8,"hold":0.23935547855411887}},{"swing":2.259202163896219,"spread":0.6742826344949804,"twist":-0.6657069938114011,"bend":0.6593390113205104,"grip":{"tilt":-0.6247553241140227,"dip":0.28064846592720727,"roll":-0.4970669701819581,"hold":1}}],"feet":[{"at":{"x":-0.678000613847159,"y":0,"z":-0.23185876824281598},"heading":2.1535732153004816,"point":0},{"at":{"x":-0.3930883827540297,"y":0,"z":0.03743731210372055},"heading":2.1535732153004816,"point":0}],"sleepy":0,"mouth":0},"props":[null,null]}}}}
{"thing_name":"spruce","rival":{"child":{"name":"Ante","looks":{"build":{"leg_bone":0.31354351073259024,"arm_bone":0.22667735451933463,"spine":0.44275781966434336,"girth":0.11298256997150073,"head":0.12648242020827613},"hat":"sun_hat","wood":{"red":0.9490196078431372,"green":0.8274509803921568,"blue":0.6274509803921569},"paint":{"red":0.8980392156862745,"green":0.44313725490196076,"blue":0.6039215686274509},"has_smock":true}},"temper":"dreamer","friend":{"name":"Pekka","looks":{"build":{"leg_bone":0.2901025498735632,"arm_bone":0.22123485094188056,"spine":0.4244914322330947,"girth":0.107401538999411,"head":0.12327508749458285},"hat":"bobble_hat","wood":{"red":0.9490196078431372,"green":0.8274509803921568,"blue":0.6274509803921569},"paint":{"red":0.8980392156862745,"green":0.44313725490196076,"blue":0.6039215686274509},"has_smock":false}}},"disguise":{"star":{"looks":{"build":{"leg_bone":0.31354351073259024,"arm_bone":0.22667735451933463,"spine":0.44275781966434336,"girth":0.11298256997150073,"head":0.12648242020827613},"hat":"sun_hat","wood":{"red":0.9490196078431372,"green":0.8274509803921568,"blue":0.6274509803921569},"paint":{"red":0.8980392156862745,"green":0.44313725490196076,"blue":0.6039215686274509},"has_smock":true},"pose":{"hips":{"x":-1.7483630181300593,"y":0.40760656395236733,"z":-3.9490731539429498},"heading":-0.5457040455786082,"lean":0.2651762065843499,"tilt":-0.07414322536116823,"nod":0.214828786249415,"look":-1.083351108248544,"arms":[{"swing":2.845974264836982,"spread":0.6838198338762188,"twist":0.3503509910255729,"bend":2.1491424725664183,"grip":{"tilt":0.6576694164629232,"dip":-0.3704234598198237,"roll":-0.09096707103208213,"hold":0.6559829011591223}},{"swing":2.1733947012634913,"spread":-0.021979457268261463,"twist":-0.22772087616966144,"bend":1.102764793795945,"grip":{"tilt":2.520897660472457,"dip":-0.09308918679397946,"roll":0.0012024719295708319,"hold":0.5873617497294442}}],"feet":[{"at":{"x":-1.3638180941653442,"y":0,"z":-8.669140659777932},"heading":-0.5457040455786082,"point":0},{"at":{"x":-0.3959457863941915,"y":0,"z":-10.372984608087569},"heading":-0.5457040455786082,"point":0}],"sleepy":0,"mouth":0},"props":["picket","picket"]},"help":{"carrying":{"looks":{"build":{"leg_bone":0.2901025498735632,"arm_bone":0.22123485094188056,"spine":0.4244914322330947,"girth":0.107401538999411,"head":0.12327508749458285},"hat":"bobble_hat","wood":{"red":0.9490196078431372,"green":0.8274509803921568,"blue":0.6274509803921569},"paint":{"red":0.8980392156862745,"green":0.44313725490196076,"blue":0.6039215686274509},"has_smock":false},"pose":{"hips":{"x":0.006165990597717467,"y":0.6161941811585517,"z":0.010901652703493012},"heading":-0.11544855110267574,"lean":0.14924510770584387,"tilt":0.05425475801774355,"nod":0.6,"look":-1.0759590679585538,"arms":[{"swing":0.7736089445474141,"spread":0.36110290953864266,"twist":-1.6,"bend":0.35778085842305124,"grip":{"tilt":0.980929198312227,"dip":-0.1657603042396873,"roll":-0.0043322863824062155,"hold":0.7991912687607162}},{"swing":0.7124019943561877,"spread":0.1489162770471325,"twist":0.6484005029754247,"bend":1.1775191770266964,"grip":{"tilt":2.0053627758427237,"dip":0.2072825171815734,"roll":-0.004948609091401068,"hold":0.1058812114783906}}],"feet":[{"at":{"x":0.05356875042837194,"y":0,"z":0.06397878810297651},"heading":-0.11544855110267574,"point":0},{"at":{"x":-0.060922548544873854,"y":0,"z":-0.06234015070538032},"heading":-0.11544855110267574,"point":0}],"sleepy":0,"mouth":0},"props":["picket","picket"]}}}}
{"thing_name":"pump","rival":{"child":{"name":"Oskar","looks":{"build":{"leg_bone":0.2911435022640887,"arm_bone":0.19787518364307602,"spine":0.4047034660463487,"girth":0.10339152453418003,"head":0.1248553555382519},"hat":"bobble_hat","wood":{"red":0.9490196078431372,"green":0.8274509803921568,"blue":0.6274509803921569},"paint":{"red":0.8235294117647058,"green":0.27058823529411763,"blue":0.1843137254901961},"has_smock":true}},"temper":"stoic","friend":{"name":"Aili","looks":{"build":{"leg_bone":0.3008677133877199,"arm_bone":0.21775605353695915,"spine":0.4165065091678715,"girth":0.10910989292859694,"head":0.1252576012970415},"hat":"sun_hat","wood":{"red":0.9490196078431372,"green":0.8274509803921568,"blue":0.6274509803921569},"paint":{"red":0.8235294117647058,"green":0.27058823529411763,"blue":0.1843137254901961},"has_smock":false}}},"disguise":{"star":{"looks":{"build":{"leg_bone":0.2911435022640887,"arm_bone":0.19787518364307602,"spine":0.4047034660463487,"girth":0.10339152453418003,"head":0.1248553555382519},"hat":"bobble_hat","wood":{"red":0.9490196078431372,"green":0.8274509803921568,"blue":0.6274509803921569},"paint":{"red":0.8235294117647058,"green":0.27058823529411763,"blue":0.1843137254901961},"has_smock":true},"pose":{"hips":{"x":0.029735000132276763,"y":0.6150643866110493,"z":-0.018862173251622295},"heading":-0.16492891045591498,"lean":0.011450148166198385,"tilt":-0.16080737122106292,"nod":0.4382738048398242,"look":-1.075111413159073,"arms":[{"swing":0.5616165701756217,"spread":1.7,"twist":1.2809877669601404,"bend":0.8330684816533993,"grip":{"tilt":-3.2742658892574275,"dip":0.07657382290415211,"roll":-0.7298470850864432,"hold":1}},{"swing":2.833911879775819,"spread":0.5121127223563298,"twist":-1.3415083095909683,"bend":1.733813338171796,"grip":{"tilt":-0.701343193452661,"dip":0.47530331629218325,"roll":0.7871814440812158,"hold":0.9986280288615962}}],"feet":[{"at":{"x":0.11356012003823658,"y":0,"z":0.1690527356492695},"heading":-0.16492891045591498,"point":0},{"at":{"x":-0.01242021025407895,"y":0,"z":-0.14926282176526107},"heading":-0.16492891045591498,"point":0}],"sleepy":0,"mouth":0},"props":["bucket","oar"]},"help":"alone"}}
{"thing_name":"signpost","rival":{"child":{"name":"Lasse","looks":{"build":{"leg_bone":0.3055370520245643,"arm_bone":0.2170520422563558,"spine":0.4160904744259475,"girth":0.10531879260395734,"head":0.12602407897707807},"hat":"pointed_cap","wood":{"red":0.9490196078431372,"green":0.8274509803921568,"blue":0.6274509803921569},"paint":{"red":0.9098039215686274,"green":0.6392156862745098,"blue":0.09019607843137255},"has_smock":false}},"temper":"daredevil","friend":{"name":"Elle","looks":{"build":{"leg_bone":0.2751270436839598,"arm_bone":0.20021585207964196,"spine":0.40103435460336967,"girth":0.10050879068518812,"head":0.12677497932487244},"hat":"sun_hat","wood":{"red":0.9490196078431372,"green":0.8274509803921568,"blue":0.6274509803921569},"paint":{"red":0.9098039215686274,"green":0.6392156862745098,"blue":0.09019607843137255},"has_smock":false}}},"disguise":{"star":{"looks":{"build":{"leg_bone":0.3055370520245643,"arm_bone":0.2170520422563558,"spine":0.4160904744259475,"girth":0.10531879260395734,"head":0.12602407897707807},"hat":"pointed_cap","wood":{"red":0.9490196078431372,"green":0.8274509803921568,"blue":0.6274509803921569},"paint":{"red":0.9098039215686274,"green":0.6392156862745098,"blue":0.09019607843137255},"has_smock":false},"pose":{"hips":{"x":-0.059529894190856955,"y":0.6510952452386325,"z":-0.18606587325505552},"heading":2.3396840982666784,"lean":-0.04966502718039192,"tilt":-0.0011370468286873096,"nod":0.2247977124725538,"look":-0.21376016691929586,"arms":[{"swing":2.563338416208551,"spread":0.5069098705762571,"twist":-1.4928869820180228,"bend":1.3524814355934776,"grip":{"tilt":-1.5662800380013668,"dip":-0.33868160731064906,"roll":-0.29184869313622885,"hold":0.8443567459769641}},{"swing":2.7654124415005823,"spread":0.12875922060628525,"twist":0.7718236674932456,"bend":0.41368010019394325,"grip":{"tilt":-1.595905090918367,"dip":-0.4786216696258713,"roll":-0.4644841681936036,"hold":0.10022081933993793}}],"feet":[{"at":{"x":-0.1264531561437537,"y":0,"z":-0.27145408630302426},"heading":2.3396840982666784,"point":0},{"at":{"x":-0.051083119412251674,"y":0,"z":-0.13943775509988465},"heading":2.3396840982666784,"point":0}],"sleepy":0,"mouth":0},"props":["picket","picket"]},"help":{"beside":{"looks":{"build":{"leg_bone":0.2751270436839598,"arm_bone":0.20021585207964196,"spine":0.40103435460336967,"girth":0.10050879068518812,"head":0.12677497932487244},"hat":"sun_hat","wood":{"red":0.9490196078431372,"green":0.8274509803921568,"blue":0.6274509803921569},"paint":{"red":0.9098039215686274,"green":0.6392156862745098,"blue":0.09019607843137255},"has_smock":false},"pose":{"hips":{"x":-0.00696906504854425,"y":0.5884474278282911,"z":0.007500209297141971},"heading":1.094084052583687,"lean":0.04340985403862199,"tilt":0.22362386974718626,"nod":0.3154955452090958,"look":0.6653644329552532,"arms":[{"swing":-0.47031012554848417,"spread":1.3275428999244987,"twist":1.1222701644264044,"bend":1.5880834135253556,"grip":{"tilt":3.5,"dip":-0.44420653695231344,"roll":0.03414039924883211,"hold":1}},{"swing":0.8665892392718788,"spread":0.9250751717615397,"twist":1.2868392810255307,"bend":0.8187737057971504,"grip":{"tilt":0.0811879577346497,"dip":0.09397290041690709,"roll":0.1483599703596853,"hold":0.21307438058805972}}],"feet":[{"at":{"x":-0.1622425177557312,"y":0,"z":-0.10722532565963185},"heading":1.094084052583687,"point":0},{"at":{"x":0.17877588672697192,"y":0,"z":0.3873576826555704},"heading":1.094084052583687,"point":0}],"sleepy":0,"mouth":0},"props":[null,"oar"]}}}}
{"thing_name":"windmill","rival":{"child":{"name":"Liv","looks":{"build":{"leg_bone":0.2972674413851302,"arm_bone":0.2203898664755378,"spine":0.4086784088195424,"girth":0.0983936861112933,"head":0.11559362503285271},"hat":"bobble_hat","wood":{"red":0.9490196078431372,"green":0.8274509803921568,"blue":0.6274509803921569},"paint":{"red":0.10980392156862745,"green":0.6078431372549019,"blue":0.6901960784313725},"has_smock":true}},"temper":"show_off","friend":{"name":"Mikkel","looks":{"build":{"leg_bone":0.32291024119080974,"arm_bone":0.22677918677157527,"spine":0.43456830203831365,"girth":0.09972335619504305,"head":0.11782367986878606},"hat":"pointed_cap","wood":{"red":0.9490196078431372,"green":0.8274509803921568,"blue":0.6274509803921569},"paint":{"red":0.10980392156862745,"green":0.6078431372549019,"blue":0.6901960784313725},"has_smock":false}}},"disguise":{"star":{"looks":{"build":{"leg_bone":0.2972674413851302,"arm_bone":0.2203898664755378,"spine":0.4086784088195424,"girth":0.0983936861112933,"head":0.11559362503285271},"hat":"bobble_hat","wood":{"red":0.9490196078431372,"green":0.8274509803921568,"blue":0.6274509803921569},"paint":{"red":0.10980392156862745,"green":0.6078431372549019,"blue":0.6901960784313725},"has_smock":true},"pose":{"hips":{"x":-0.05798464998569202,"y":0.6257156699314276,"z":0.02759788042328714},"heading":-1.1711144601321168,"lean":-0.10263514883375507,"tilt":0.27398992139926537,"nod":0.5520243621225841,"look":0.4832333608309466,"arms":[{"swing":1.5772020425596915,"spread":-0.4,"twist":1.059701451498205,"bend":1.734896894151522,"grip":{"tilt":-0.854699587837902,"dip":-0.028225711580739388,"roll":-0.7137018339931154,"hold":0.8634449886921579}},{"swing":2.8785291254207626,"spread":1.1896005449548628,"twist":0.36287033574778144,"bend":0.18957252777842581,"grip":{"tilt":-0.8373452127503395,"dip":-0.14942965059271338,"roll":-0.7403946837253266,"hold":0.255230399562701}}],"feet":[{"at":{"x":-0.03890011343271281,"y":0,"z":0.31214424425766424},"heading":-1.1711144601321168,"point":0},{"at":{"x":0.12037076903820661,"y":0,"z":-0.4306127574940568},"heading":-1.1711144601321168,"point":0}],"sleepy":0,"mouth":0},"props":[null,"broom"]},"help":{"beside":{"looks":{"build":{"leg_bone":0.32291024119080974,"arm_bone":0.22677918677157527,"spine":0.43456830203831365,"girth":0.09972335619504305,"head":0.11782367986878606},"hat":"pointed_cap","wood":{"red":0.9490196078431372,"green":0.8274509803921568,"blue":0.6274509803921569},"paint":{"red":0.10980392156862745,"green":0.6078431372549019,"blue":0.6901960784313725},"has_smock":false},"pose":{"hips":{"x":0.05831486053613785,"y":0.589300342435758,"z":0.2346810268991651},"heading":-0.545243841218906,"lean":-0.11570273228810085,"tilt":0.24072513224587958,"nod":-0.44106417839572704,"look":0.07871805339495666,"arms":[{"swing":-0.9150389795667488,"spread":0.3304111234862817,"twist":-0.11684539629082631,"bend":0.7886981394737528,"grip":{"tilt":0.752424659100703,"dip":0.4744132822324981,"roll":-0.4131155944822944,"hold":0.07394436235180257}},{"swing":0.6853301762915421,"spread":0.7017011740158817,"twist":0.25245890953143424,"bend":0.19796407900683224,"grip":{"tilt":-1.053201388063302,"dip":-0.03636713661121638,"roll":-0.8,"hold":1}}],"feet":[{"at":{"x":0.2204223744037852,"y":0,"z":0.16241925705788676},"heading":-0.545243841218906,"point":0},{"at":{"x":0.015292232488103075,"y":0,"z":0.1025058951156674},"heading":-0.545243841218906,"point":0}],"sleepy":0,"mouth":0},"props":["oar",null]}}}}
{"thing_name":"cat","rival":{"child":{"name":"Saga","looks":{"build":{"leg_bone":0.27392680323813073,"arm_bone":0.21007434299765887,"spine":0.39828422093664123,"girth":0.10688263636368445,"head":0.12696925448600377},"hat":"bun","wood":{"red":0.9490196078431372,"green":0.8274509803921568,"blue":0.6274509803921569},"paint":{"red":0.8235294117647058,"green":0.27058823529411763,"blue":0.1843137254901961},"has_smock":true}},"temper":"stoic","friend":{"name":"Inga","looks":{"build":{"leg_bone":0.291425123612491,"arm_bone":0.19943879307018886,"spine":0.39660833565400627,"girth":0.10269366782314548,"head":0.1252322068946214},"hat":"sun_hat","wood":{"red":0.9490196078431372,"green":0.8274509803921568,"blue":0.6274509803921569},"paint":{"red":0.8235294117647058,"green":0.27058823529411763,"blue":0.1843137254901961},"has_smock":true}}},"disguise":{"star":{"looks":{"build":{"leg_bone":0.27392680323813073,"arm_bone":0.21007434299765887,"spine":0.39828422093664123,"girth":0.10688263636368445,"head":0.12696925448600377},"hat":"bun","wood":{"red":0.9490196078431372,"green":0.8274509803921568,"blue":0.6274509803921569},"paint":{"red":0.8235294117647058,"green":0.27058823529411763,"blue":0.1843137254901961},"has_smock":true},"pose":{"hips":{"x":-0.36305355970258296,"y":0.4265285587085084,"z":0.012163439338398122},"heading":0.05589919651718794,"lean":-0.09041505638488874,"tilt":-0.2758148164043015,"nod":0.387972123514831,"look":-0.7407498092009918,"arms":[{"swing":0.2084526544555422,"spread":0.8197420205402752,"twist":0.8890401444597703,"bend":2.099152274655871,"grip":{"tilt":-1.9208207296402964,"dip":-0.2124952936052677,"roll":-0.6735924738554007,"hold":0.5219792416841502}},{"swing":2.6529147744806454,"spread":0.2960568579709656,"twist":-1.5083908058372115,"bend":0.42978088402535264,"grip":{"tilt":-2.925237384775322,"dip":0.13739489032522464,"roll":0.23915481850907247,"hold":0}}],"feet":[{"at":{"x":-0.39763454351613337,"y":0,"z":-0.0016986648101267503},"heading":0.05589919651718794,"point":0},{"at":{"x":-0.4856861922453798,"y":0,"z":-0.05525815597664628},"heading":0.05589919651718794,"point":0}],"sleepy":0,"mouth":0},"props":[null,"picket"]},"help":{"beside":{"looks":{"build":{"leg_bone":0.291425123612491,"arm_bone":0.19943879307018886,"spine":0.39660833565400627,"girth":0.10269366782314548,"head":0.1252322068946214},"hat":"sun_hat","wood":{"red":0.9490196078431372,"green":0.8274509803921568,"blue":0.6274509803921569},"paint":{"red":0.8235294117647058,"green":0.27058823529411763,"blue":0.1843137254901961},"has_smock":true},"pose":{"hips":{"x":-0.07848698077281033,"y":0.6029705015528684,"z":-0.07169660851134925},"heading":-0.2617251985350023,"lean":1.6,"tilt":-0.38298946427490826,"nod":0.6,"look":0.08439923555129084,"arms":[{"swing":1.3760194943377588,"spread":1.207364396427969,"twist":-0.8760847082365542,"bend":1.1267653413258587,"grip":{"tilt":-0.31035089174324887,"dip":-0.3447185862765002,"roll":0.7051196054253949,"hold":0.7781746739036101}},{"swing":1.8137278402028503,"spread":1.4264905392787735,"twist":1.5858389341623336,"bend":0.40549467691432034,"grip":{"tilt":0.18130120289528473,"dip":-0.0234728767250897,"roll":-0.5121567966833565,"hold":0.5458809779385229}}],"feet":[{"at":{"x":0.29791898203520095,"y":0,"z":-0.44959715164726444},"heading":-0.2617251985350023,"point":0},{"at":{"x":-0.28701286207620025,"y":0,"z":0.37273521659021525},"heading":-0.2617251985350023,"point":0}],"sleepy":0,"mouth":0},"props":["branch",null]}}}}
{"thing_name":"cat","rival":{"child":{"name":"Ante","looks":{"build":{"leg_bone":0.3008913088047529,"arm_bone":0.22567636541269326,"spine":0.4250383257658104,"girth":0.10255029690608372,"head":0.12258839327131077},"hat":"bobble_hat","wood":{"red":0.9490196078431372,"green":0.8274509803921568,"blue":0.6274509803921569},"paint":{"red":0.9098039215686274,"green":0.6392156862745098,"blue":0.09019607843137255},"has_smock":false}},"temper":"dreamer","friend":{"name":"Aili","looks":{"build":{"leg_bone":0.27931330197095466,"arm_bone":0.20270371770714257,"spine":0.372902840162596,"girth":0.11461258179661193,"head":0.11770458269916714},"hat":"sun_hat","wood":{"red":0.9490196078431372,"green":0.8274509803921568,"blue":0.6274509803921569},"paint":{"red":0.9098039215686274,"green":0.6392156862745098,"blue":0.09019607843137255},"has_smock":true}}},"disguise":{"star":{"looks":{"build":{"leg_bone":0.3008913088047529,"arm_bone":0.22567636541269326,"spine":0.4250383257658104,"girth":0.10255029690608372,"head":0.12258839327131077},"hat":"bobble_hat","wood":{"red":0.9490196078431372,"green":0.8274509803921568,"blue":0.6274509803921569},"paint":{"red":0.9098039215686274,"green":0.6392156862745098,"blue":0.09019607843137255},"has_smock":false},"pose":{"hips":{"x":-0.42767750944631494,"y":0.5086440458102114,"z":0.014276157995215229},"heading":1.696570569267449,"lean":-0.031427551302531345,"tilt":-0.03550034327788204,"nod":-0.13917148804957874,"look":0.16468328624481615,"arms":[{"swing":1.9428019579853204,"spread":0.9306988636038154,"twist":1.1481447146767867,"bend":0.07311156002801383,"grip":{"tilt":-0.06708096761755597,"dip":0.24625556910705615,"roll":0.4286700815442623,"hold":0.7660783113195522}},{"swing":1.5166351398339457,"spread":0.049979928736708465,"twist":-1.497704459022271,"bend":2.0194245006370104,"grip":{"tilt":3.2818856612205227,"dip":-0.10965535972670107,"roll":-0.47034649230966324,"hold":0.740907807062458}}],"feet":[{"at":{"x":-0.5164656387868555,"y":0,"z":-0.4077119301800651},"heading":1.696570569267449,"point":0},{"at":{"x":-0.5747066889190456,"y":0,"z":0.49308409732427977},"heading":1.696570569267449,"point":0}],"sleepy":0,"mouth":0},"props":["picket","picket"]},"help":{"beside":{"looks":{"build":{"leg_bone":0.27931330197095466,"arm_bone":0.20270371770714257,"spine":0.372902840162596,"girth":0.11461258179661193,"head":0.11770458269916714},"hat":"sun_hat","wood":{"red":0.9490196078431372,"green":0.8274509803921568,"blue":0.6274509803921569},"paint":{"red":0.9098039215686274,"green":0.6392156862745098,"blue":0.09019607843137255},"has_smock":true},"pose":{"hips":{"x":-0.23775716678382577,"y":0.36456854051965376,"z":0.0005296295927560151},"heading":1.5733284053416527,"lean":1.6,"tilt":0.008368487100387501,"nod":0.6,"look":0.21263677363445974,"arms":[{"swing":-1,"spread":1.1703664392410904,"twist":0.8617874376324043,"bend":0.2898623224207078,"grip":{"tilt":0.44164818791839894,"dip":0.07266810218441558,"roll":0.4508276689703097,"hold":0.9783427211859524}},{"swing":3.084308171894386,"spread":0.14879982626992921,"twist":-0.8556622376412653,"bend":0.14624395291075593,"grip":{"tilt":-0.2705024047310064,"dip":-0.14895086064618443,"roll":0.5854395881643655,"hold":0.182542900385115}}],"feet":[{"at":{"x":0.19080769377387988,"y":0,"z":-0.23855413681543616},"heading":1.5733284053416527,"point":0},{"at":{"x":-0.6059577358460705,"y":0,"z":0.18251218749285988},"heading":1.5733284053416527,"point":0}],"sleepy":0,"mouth":0},"props":["picket","branch"]}}}}
{"thing_name":"cat","rival":{"child":{"name":"Eino","looks":{"build":{"leg_bone":0.2849995976992143,"arm_bone":0.20817256410937351,"spine":0.3880495435123679,"girth":0.09634596848055786,"head":0.12267344347765377},"hat":"bun","wood":{"red":0.9490196078431372,"green":0.8274509803921568,"blue":0.6274509803921569},"paint":{"red":0.5764705882352941,"green":0.3137254901960784,"blue":0.6274509803921569},"has_smock":true}},"temper":"fidget","friend":{"name":"Runa","looks":{"build":{"leg_bone":0.3079338142719359,"arm_bone":0.2391287619434585,"spine":0.44693223957694017,"girth":0.11226359386769198,"head":0.12679386593732506},"hat":"bobble_hat","wood":{"red":0.9490196078431372,"green":0.8274509803921568,"blue":0.6274509803921569},"paint":{"red":0.5764705882352941,"green":0.3137254901960784,"blue":0.6274509803921569},"has_smock":true}}},"disguise":{"star":{"looks":{"build":{"leg_bone":0.2849995976992143,"arm_bone":0.20817256410937351,"spine":0.3880495435123679,"girth":0.09634596848055786,"head":0.12267344347765377},"hat":"bun","wood":{"red":0.9490196078431372,"green":0.8274509803921568,"blue":0.6274509803921569},"paint":{"red":0.5764705882352941,"green":0.3137254901960784,"blue":0.6274509803921569},"has_smock":true},"pose":{"hips":{"x":-0.5134817143202519,"y":0.5933340234818529,"z":-0.0017520886973599434},"heading":0.6117586984369895,"lean":0.07562235549913564,"tilt":-0.1432908370089454,"nod":0.06030105921236903,"look":-0.3854399193593798,"arms":[{"swing":0.33102243045408397,"spread":0.533551350027594,"twist":-1.6,"bend":1.26850229959771,"grip":{"tilt":-2.4617394784158098,"dip":0.21889429019256423,"roll":-0.3009442750375988,"hold":0.8697647719571424}},{"swing":2.196432067466205,"spread":0.6480076818225016,"twist":-0.18686166453007985,"bend":0.030831867395229137,"grip":{"tilt":0.031069950180408035,"dip":-0.49009819855746023,"roll":0.028241980769325156,"hold":0.912745514492485}}],"feet":[{"at":{"x":-0.4362966835973016,"y":0,"z":-0.3783414029013023},"heading":0.6117586984369895,"point":0},{"at":{"x":-0.6206475771546908,"y":0,"z":0.34190483796013416},"heading":0.6117586984369895,"point":0}],"sleepy":0,"mouth":0},"props":["picket","bucket"]},"help":{"beside":{"looks":{"build":{"leg_bone":0.3079338142719359,"arm_bone":0.2391287619434585,"spine":0.44693223957694017,"girth":0.11226359386769198,"head":0.12679386593732506},"hat":"bobble_hat","wood":{"red":0.9490196078431372,"green":0.8274509803921568,"blue":0.6274509803921569},"paint":{"red":0.5764705882352941,"green":0.3137254901960784,"blue":0.6274509803921569},"has_smock":true},"pose":{"hips":{"x":-0.2859912667617995,"y":0.42557636788747905,"z":-0.09535548994371917},"heading":1.2947957366494662,"lean":1.6,"tilt":0.406120735509854,"nod":0.5957171839694169,"look":0.24396316182936656,"arms":[{"swing":2.9234859760787266,"spread":0.3685594099784919,"twist":-0.6353180883164083,"bend":0.31314301828069324,"grip":{"tilt":-0.048921346863128455,"dip":0.5,"roll":-0.7880616485014698,"hold":0.058619357992583554}},{"swing":3.0982763027727374,"spread":1.7,"twist":-0.38943288720238206,"bend":1.437530390676488,"grip":{"tilt":-0.08500054846378108,"dip":-0.4687541152809663,"roll":0.47635301169177935,"hold":0.6380738823372122}}],"feet":[{"at":{"x":-0.20575749872689422,"y":0,"z":-0.235563970820071},"heading":1.2947957366494662,"point":0},{"at":{"x":-0.05140446455617481,"y":0,"z":0.3890995799049618},"heading":1.2947957366494662,"point":0}],"sleepy":0,"mouth":0},"props":["picket","oar"]}}}}
{"thing_name":"cat","rival":{"child":{"name":"Isak","looks":{"build":{"leg_bone":0.3112140254520606,"arm_bone":0.23351151353775385,"spine":0.42124734512655826,"girth":0.09836738096350743,"head":0.12193195780558917},"hat":"bun","wood":{"red":0.9490196078431372,"green":0.8274509803921568,"blue":0.6274509803921569},"paint":{"red":0.1843137254901961,"green":0.5607843137254902,"blue":0.4196078431372549},"has_smock":false}},"temper":"daredevil","friend":{"name":"Nils","looks":{"build":{"leg_bone":0.29093885136445513,"arm_bone":0.21035969329570403,"spine":0.41643308810923757,"girth":0.10421135381596254,"head":0.12165298387016989},"hat":"pointed_cap","wood":{"red":0.9490196078431372,"green":0.8274509803921568,"blue":0.6274509803921569},"paint":{"red":0.1843137254901961,"green":0.5607843137254902,"blue":0.4196078431372549},"has_smock":true}}},"disguise":{"star":{"looks":{"build":{"leg_bone":0.3112140254520606,"arm_bone":0.23351151353775385,"spine":0.42124734512655826,"girth":0.09836738096350743,"head":0.12193195780558917},"hat":"bun","wood":{"red":0.9490196078431372,"green":0.8274509803921568,"blue":0.6274509803921569},"paint":{"red":0.1843137254901961,"green":0.5607843137254902,"blue":0.4196078431372549},"has_smock":false},"pose":{"hips":{"x":-0.44120879021154963,"y":0.6590169521843376,"z":-0.014043641498243047},"heading":-0.5624015565616675,"lean":0.04125719032456945,"tilt":0.133846089671718,"nod":0.5150812320151145,"look":-0.6053039140427097,"arms":[{"swing":-0.6415540282738701,"spread":-0.165587867729818,"twist":1.528946556002102,"bend":0.13754216520987705,"grip":{"tilt":0.007260143361570349,"dip":0.036698234938873614,"roll":0.555908237959297,"hold":0.6955657389791562}},{"swing":1.9870789286418173,"spread":-0.29481116969709387,"twist":1.360204087405988,"bend":1.6729849379890065,"grip":{"tilt":-2.4540681876305244,"dip":0.39372506939042484,"roll":0.28467548836618756,"hold":0.036990025823081335}}],"feet":[{"at":{"x":-0.3539443337323501,"y":0,"z":0.03515435349557817},"heading":-0.5624015565616675,"point":0},{"at":{"x":-0.4548265191716271,"y":0,"z":-0.12240092765295296},"heading":-0.5624015565616675,"point":0}],"sleepy":0,"mouth":0},"props":["broom","picket"]},"help":{"beside":{"looks":{"build":{"leg_bone":0.29093885136445513,"arm_bone":0.21035969329570403,"spine":0.41643308810923757,"girth":0.10421135381596254,"head":0.12165298387016989},"hat":"pointed_cap","wood":{"red":0.9490196078431372,"green":0.8274509803921568,"blue":0.6274509803921569},"paint":{"red":0.1843137254901961,"green":0.5607843137254902,"blue":0.4196078431372549},"has_smock":true},"pose":{"hips":{"x":-0.15764507529233207,"y":0.4587950637435859,"z":0.2561420486924265},"heading":2.0901157501289185,"lean":1.6,"tilt":-0.09205724160770216,"nod":0.6,"look":0.47922879104943644,"arms":[{"swing":-0.8418718377509492,"spread":-0.4,"twist":-1.0735103754523525,"bend":1.1619554398509562,"grip":{"tilt":2.2892554710942186,"dip":0.10467774197965891,"roll":0.06878986465313214,"hold":0.2941962960096983}},{"swing":0.20545525242392593,"spread":1.7,"twist":-1.399664263349589,"bend":0.7737628811922082,"grip":{"tilt":-0.03387088138020607,"dip":0.4849401890812281,"roll":-0.7631386311099966,"hold":0.01805138286834032}}],"feet":[{"at":{"x":0.14084713991657496,"y":0,"z":-0.14049257306209173},"heading":2.0901157501289185,"point":0},{"at":{"x":-0.4961089873710715,"y":0,"z":0.5317439244403743},"heading":2.0901157501289185,"point":0}],"sleepy":0,"mouth":0},"props":["picket","picket"]}}}}
{"thing_name":"cat","rival":{"child":{"name":"Ivar","looks":{"build":{"leg_bone":0.2707117698841587,"arm_bone":0.18519971538637284,"spine":0.3579835116214373,"girth":0.10610824620923862,"head":0.11684365007462448},"hat":"pigtails","wood":{"red":0.9490196078431372,"green":0.8274509803921568,"blue":0.6274509803921569},"paint":{"red":0.8980392156862745,"green":0.44313725490196076,"blue":0.6039215686274509},"has_smock":true}},"temper":"show_off","friend":{"name":"Helmi","looks":{"build":{"leg_bone":0.27254101556722066,"arm_bone":0.2087945202553479,"spine":0.39249427922419855,"girth":0.11201214299841625,"head":0.11605801068667783},"hat":"pigtails","wood":{"red":0.9490196078431372,"green":0.8274509803921568,"blue":0.6274509803921569},"paint":{"red":0.8980392156862745,"green":0.44313725490196076,"blue":0.6039215686274509},"has_smock":true}}},"disguise":{"star":{"looks":{"build":{"leg_bone":0.2707117698841587,"arm_bone":0.18519971538637284,"spine":0.3579835116214373,"girth":0.10610824620923862,"head":0.11684365007462448},"hat":"pigtails","wood":{"red":0.9490196078431372,"green":0.8274509803921568,"blue":0.6274509803921569},"paint":{"red":0.8980392156862745,"green":0.44313725490196076,"blue":0.6039215686274509},"has_smock":true},"pose":{"hips":{"x":-0.3365359650796596,"y":0.5791190230999148,"z":-0.025080893314549973},"heading":-1.308422007754709,"lean":-0.14835331761501724,"tilt":-0.15447033645544458,"nod":0.1477121903604044,"look":-0.4504185350214891,"arms":[{"swing":-0.6414295776120043,"spread":1.6194104200224115,"twist":-0.25703434406767,"bend":0.034549578589269804,"grip":{"tilt":3.5,"dip":0.5,"roll":0.8,"hold":1}},{"swing":2.330662384049297,"spread":1.0149550431735481,"twist":-0.7041446891170665,"bend":0.13009832203122826,"grip":{"tilt":3.302999604085767,"dip":0.16442814424622568,"roll":-0.031481482731541346,"hold":0.2561619530916124}}],"feet":[{"at":{"x":-0.30026449372206104,"y":0,"z":0.01846295013394924},"heading":-1.308422007754709,"point":0},{"at":{"x":-0.5590096534522572,"y":0,"z":-0.13702165819666237},"heading":-1.308422007754709,"point":0}],"sleepy":0,"mouth":0},"props":["bucket","picket"]},"help":{"beside":{"looks":{"build":{"leg_bone":0.27254101556722066,"arm_bone":0.2087945202553479,"spine":0.39249427922419855,"girth":0.11201214299841625,"head":0.11605801068667783},"hat":"pigtails","wood":{"red":0.9490196078431372,"green":0.8274509803921568,"blue":0.6274509803921569},"paint":{"red":0.8980392156862745,"green":0.44313725490196076,"blue":0.6039215686274509},"has_smock":true},"pose":{"hips":{"x":-0.23512000632816546,"y":0.5345974868802036,"z":-0.006480082531983985},"heading":1.3077574452682255,"lean":1.6,"tilt":0.41410523988618153,"nod":0.6,"look":0.02406310604266864,"arms":[{"swing":2.8529683127794527,"spread":0.5463440072476674,"twist":-0.9332402096420541,"bend":0.989229377201397,"grip":{"tilt":-0.23774542738705431,"dip":-0.44798965212760244,"roll":0.6964851207354537,"hold":0.9461577309115722}},{"swing":1.207888070405931,"spread":0.8765540751453447,"twist":0.44472506533759515,"bend":2.2372556854730683,"grip":{"tilt":-2.865016125195472,"dip":0.3613234560590071,"roll":0.18951032282769767,"hold":0.020258213577412212}}],"feet":[{"at":{"x":0.26462205831903435,"y":0,"z":-0.03378048693893556},"heading":1.3077574452682255,"point":0},{"at":{"x":-0.5806094277763866,"y":0,"z":0.2190811125519844},"heading":1.3077574452682255,"point":0}],"sleepy":0,"mouth":0},"props":["branch",null]}}}}
{"thing_name":"cat","rival":{"child":{"name":"Ragna","looks":{"build":{"leg_bone":0.2624032291789838,"arm_bone":0.19591244985635686,"spine":0.37067006430229765,"girth":0.10344976273674761,"head":0.1180407305944997},"hat":"sun_hat","wood":{"red":0.9490196078431372,"green":0.8274509803921568,"blue":0.6274509803921569},"paint":{"red":0.10980392156862745,"green":0.6078431372549019,"blue":0.6901960784313725},"has_smock":true}},"temper":"dreamer","friend":{"name":"Sunna","looks":{"build":{"leg_bone":0.3114560811699842,"arm_bone":0.22962674431229255,"spine":0.420534020136368,"girth":0.09811019392093057,"head":0.1253170449237631},"hat":"pointed_cap","wood":{"red":0.9490196078431372,"green":0.8274509803921568,"blue":0.6274509803921569},"paint":{"red":0.10980392156862745,"green":0.6078431372549019,"blue":0.6901960784313725},"has_smock":true}}},"disguise":{"star":{"looks":{"build":{"leg_bone":0.2624032291789838,"arm_bone":0.19591244985635686,"spine":0.37067006430229765,"girth":0.10344976273674761,"head":0.1180407305944997},"hat":"sun_hat","wood":{"red":0.9490196078431372,"green":0.8274509803921568,"blue":0.6274509803921569},"paint":{"red":0.10980392156862745,"green":0.6078431372549019,"blue":0.6901960784313725},"has_smock":true},"pose":{"hips":{"x":-0.31125101627378965,"y":0.5641173681979317,"z":-0.0027460265838419535},"heading":-0.5941690270598996,"lean":0.1526668845077949,"tilt":-0.25931433384530833,"nod":-0.7997058694053426,"look":1.0118841431640557,"arms":[{"swing":1.1622331324700919,"spread":0.29884078115612484,"twist":-1.0490401967453242,"bend":1.249434832776514,"grip":{"tilt":-3.097935140885961,"dip":0.47259286138610834,"roll":0.1234129789865922,"hold":0.13486780645514626}},{"swing":-0.4671136879152036,"spread":0.38985899326022594,"twist":1.2305016656738892,"bend":0.3845020967949721,"grip":{"tilt":0.18611489657264157,"dip":-0.48652541044326675,"roll":-0.013705802756579483,"hold":0.11137597642792277}}],"feet":[{"at":{"x":-0.3854501098072876,"y":0,"z":-0.046347833565548606},"heading":-0.5941690270598996,"point":0},{"at":{"x":-0.5284022730981865,"y":0,"z":-0.1352437621239491},"heading":-0.5941690270598996,"point":0}],"sleepy":0,"mouth":0},"props":["picket","picket"]},"help":{"beside":{"looks":{"build":{"leg_bone":0.3114560811699842,"arm_bone":0.22962674431229255,"spine":0.420534020136368,"girth":0.09811019392093057,"head":0.1253170449237631},"hat":"pointed_cap","wood":{"red":0.9490196078431372,"green":0.8274509803921568,"blue":0.6274509803921569},"paint":{"red":0.10980392156862745,"green":0.6078431372549019,"blue":0.6901960784313725},"has_smock":true},"pose":{"hips":{"x":-0.28231635807621897,"y":0.40489290552097945,"z":-0.28088464344125186},"heading":0.10356378841731584,"lean":1.6,"tilt":-0.4994442276449546,"nod":0.6,"look":-0.44738186069338925,"arms":[{"swing":2.009598233802842,"spread":0.4786092031650734,"twist":-0.9000004370294347,"bend":1.312656302106464,"grip":{"tilt":-0.3761591062975331,"dip":-0.5,"roll":0.7718393773320134,"hold":0.06536460801377844}},{"swing":2.255425204046857,"spread":0.36191823650465804,"twist":-1.402492981593572,"bend":1.2269164480300305,"grip":{"tilt":-3.5,"dip":0.47137741929503996,"roll":0.29598790631730815,"hold":0}}],"feet":[{"at":{"x":0.1821038943851032,"y":0,"z":-0.6152964200574093},"heading":0.10356378841731584,"point":0},{"at":{"x":-0.21757775105813396,"y":0,"z":-0.21543182967675722},"heading":0.10356378841731584,"point":0}],"sleepy":0,"mouth":0},"props":["branch",null]}}}}
{"thing_name":"spruce","rival":{"child":{"name":"Tove","looks":{"build":{"leg_bone":0.30585907810601726,"arm_bone":0.22075535480621478,"spine":0.4278042506697258,"girth":0.09569855536801954,"head":0.12261504347725646},"hat":"bobble_hat","wood":{"red":0.9490196078431372,"green":0.8274509803921568,"blue":0.6274509803921569},"paint":{"red":0.9098039215686274,"green":0.6392156862745098,"blue":0.09019607843137255},"has_smock":true}},"temper":"show_off","friend":{"name":"Ylva","looks":{"build":{"leg_bone":0.3111201861126537,"arm_bone":0.22235659877626085,"spine":0.43138655913261886,"girth":0.11107875691751765,"head":0.12319942634876276},"hat":"bun","wood":{"red":0.9490196078431372,"green":0.8274509803921568,"blue":0.6274509803921569},"paint":{"red":0.9098039215686274,"green":0.6392156862745098,"blue":0.09019607843137255},"has_smock":true}}},"disguise":{"star":{"looks":{"build":{"leg_bone":0.30585907810601726,"arm_bone":0.22075535480621478,"spine":0.4278042506697258,"girth":0.09569855536801954,"head":0.12261504347725646},"hat":"bobble_hat","wood":{"red":0.9490196078431372,"green":0.8274509803921568,"blue":0.6274509803921569},"paint":{"red":0.9098039215686274,"green":0.6392156862745098,"blue":0.09019607843137255},"has_smock":true},"pose":{"hips":{"x":-5.027874861823195,"y":0.6138437547063774,"z":1.0937765875556829},"heading":1.5036699660537232,"lean":0.3441122923979596,"tilt":-0.041973485740478836,"nod":0.42475184072386285,"look":-0.8414155948477697,"arms":[{"swing":2.721865218399862,"spread":-0.04082201451874597,"twist":-0.39636374145451475,"bend":2.2398346538899028,"grip":{"tilt":0.6407363567375998,"dip":0.016676603995140427,"roll":-0.19998595559316534,"hold":0.6724706113614786}},{"swing":2.197790518881093,"spread":0.4388322456615772,"twist":-1.2366880814676449,"bend":2.147010776517007,"grip":{"tilt":-0.6460371307095322,"dip":0.10279980174311351,"roll":-0.5583898558674567,"hold":0.4574680758925553}}],"feet":[{"at":{"x":-3.7067704014028906,"y":0,"z":-3.031548116013755},"heading":1.5036699660537232,"point":0},{"at":{"x":-2.218184905248712,"y":0,"z":-1.933644661544601},"heading":1.5036699660537232,"point":0}],"sleepy":0,"mouth":0},"props":["picket","picket"]},"help":{"carrying":{"looks":{"build":{"leg_bone":0.3111201861126537,"arm_bone":0.22235659877626085,"spine":0.43138655913261886,"girth":0.11107875691751765,"head":0.12319942634876276},"hat":"bun","wood":{"red":0.9490196078431372,"green":0.8274509803921568,"blue":0.6274509803921569},"paint":{"red":0.9098039215686274,"green":0.6392156862745098,"blue":0.09019607843137255},"has_smock":true},"pose":{"hips":{"x":-0.02467659732421546,"y":0.664218989226132,"z":-0.0013814713532089502},"heading":-0.06505363354553263,"lean":0.003725808673359092,"tilt":-0.01288572162525643,"nod":0.6,"look":-1.1,"arms":[{"swing":-0.8459401753141164,"spread":0.024791329074382265,"twist":-0.6382032156893087,"bend":1.2046551143294175,"grip":{"tilt":-2.0999743533068633,"dip":0.46093132133772485,"roll":-0.16388813090918233,"hold":0.5669428540712218}},{"swing":-0.9451302817617202,"spread":-0.06651270317889457,"twist":-1.0312680051742655,"bend":0.30087293082550637,"grip":{"tilt":2.129344134206703,"dip":-0.11851593007892489,"roll":0.28277129898202397,"hold":0.20502838284182417}}],"feet":[{"at":{"x":0.06533491317139264,"y":0,"z":0.0594737064961146},"heading":-0.06505363354553263,"point":0},{"at":{"x":-0.1017128240395888,"y":0,"z":-0.052785051008627557},"heading":-0.06505363354553263,"point":0}],"sleepy":0,"mouth":0},"props":["picket","picket"]}}}}
{"thing_name":"spruce","rival":{"child":{"name":"Saga","looks":{"build":{"leg_bone":0.2816635530318366,"arm_bone":0.192793784952563,"spine":0.37975757264874516,"girth":0.09744962280194332,"head":0.11999534949689204},"hat":"pointed_cap","wood":{"red":0.9490196078431372,"green":0.8274509803921568,"blue":0.6274509803921569},"paint":{"red":0.8980392156862745,"green":0.44313725490196076,"blue":0.6039215686274509},"has_smock":true}},"temper":"daredevil","friend":{"name":"Liv","looks":{"build":{"leg_bone":0.28552975200939457,"arm_bone":0.21077294102858993,"spine":0.38132858810252407,"girth":0.10049045671483799,"head":0.12641483999019357},"hat":"pigtails","wood":{"red":0.9490196078431372,"green":0.8274509803921568,"blue":0.6274509803921569},"paint":{"red":0.8980392156862745,"green":0.44313725490196076,"blue":0.6039215686274509},"has_smock":true}}},"disguise":{"star":{"looks":{"build":{"leg_bone":0.2816635530318366,"arm_bone":0.192793784952563,"spine":0.37975757264874516,"girth":0.09744962280194332,"head":0.11999534949689204},"hat":"pointed_cap","wood":{"red":0.9490196078431372,"green":0.8274509803921568,"blue":0.6274509803921569},"paint":{"red":0.8980392156862745,"green":0.44313725490196076,"blue":0.6039215686274509},"has_smock":true},"pose":{"hips":{"x":-0.13164762060038743,"y":0.4732060803131267,"z":2.760961304057103},"heading":-0.0711371225017236,"lean":0.13392912243663896,"tilt":0.02660154732230021,"nod":-0.2519372433384109,"look":0.27065060122789125,"arms":[{"swing":2.861754128384829,"spread":0.2807091267519453,"twist":-1.014616115902713,"bend":1.484333350991662,"grip":{"tilt":0.614726412963029,"dip":0.026301677055611365,"roll":0.29939923160932774,"hold":0.4371820919996382}},{"swing":3.000906391186007,"spread":0.12042422540034362,"twist":-1.5702806385464505,"bend":1.5695948107040316,"grip":{"tilt":-0.7007899076174322,"dip":-0.3212629353016127,"roll":0.3310729396557371,"hold":0.4535090969574355}}],"feet":[{"at":{"x":4.3258191131552435,"y":0,"z":1.0162113735445037},"heading":-0.0711371225017236,"point":0},{"at":{"x":-1.269668036813657,"y":0,"z":3.799670208938033},"heading":-0.0711371225017236,"point":0}],"sleepy":0,"mouth":0},"props":["picket","picket"]},"help":{"carrying":{"looks":{"build":{"leg_bone":0.28552975200939457,"arm_bone":0.21077294102858993,"spine":0.38132858810252407,"girth":0.10049045671483799,"head":0.12641483999019357},"hat":"pigtails","wood":{"red":0.9490196078431372,"green":0.8274509803921568,"blue":0.6274509803921569},"paint":{"red":0.8980392156862745,"green":0.44313725490196076,"blue":0.6039215686274509},"has_smock":true},"pose":{"hips":{"x":0.01553824583590135,"y":0.6092458775704276,"z":-0.00009711117681405687},"heading":-0.6852678910845246,"lean":0.4673463441617591,"tilt":0.007593904967537244,"nod":0.6,"look":-0.9343320188865415,"arms":[{"swing":-0.3120184062087924,"spread":0.8731549894187249,"twist":-1.4657215008918931,"bend":0.6795989783637897,"grip":{"tilt":0.44174373469468503,"dip":-0.34550313592337323,"roll":0.37117114618852504,"hold":0.7942334564143197}},{"swing":1.3550760076588313,"spread":0.657562355911981,"twist":1.6,"bend":1.1420534161280425,"grip":{"tilt":-1.0174227792070953,"dip":0.3782257764928253,"roll":0.05315214377863106,"hold":0.826923426887268}}],"feet":[{"at":{"x":0.05377355546225458,"y":0,"z":0.14480740034219772},"heading":-0.6852678910845246,"point":0},{"at":{"x":-0.12674883189767686,"y":0,"z":-0.014466130461280246},"heading":-0.6852678910845246,"point":0}],"sleepy":0,"mouth":0},"props":["picket","picket"]}}}}
