{"thing_name":"coffee pot","rival":{"child":{"name":"Eino","looks":{"build":{"leg_bone":0.30783232947212674,"arm_bone":0.2230190008764393,"spine":0.41132967410571125,"girth":0.11075133695379952,"head":0.12436253585056194},"hat":"pigtails","wood":{"red":0.9490196078431372,"green":0.8274509803921568,"blue":0.6274509803921569},"paint":{"red":0.1843137254901961,"green":0.5607843137254902,"blue":0.4196078431372549},"has_smock":true}},"temper":"fidget","friend":{"name":"Ylva","looks":{"build":{"leg_bone":0.29527370123003716,"arm_bone":0.22388094287449975,"spine":0.43092917481931653,"girth":0.10254627203392624,"head":0.11668372259235298},"hat":"sun_hat","wood":{"red":0.9490196078431372,"green":0.8274509803921568,"blue":0.6274509803921569},"paint":{"red":0.1843137254901961,"green":0.5607843137254902,"blue":0.4196078431372549},"has_smock":true}}},"disguise":{"star":{"looks":{"build":{"leg_bone":0.30783232947212674,"arm_bone":0.2230190008764393,"spine":0.41132967410571125,"girth":0.11075133695379952,"head":0.12436253585056194},"hat":"pigtails","wood":{"red":0.9490196078431372,"green":0.8274509803921568,"blue":0.6274509803921569},"paint":{"red":0.1843137254901961,"green":0.5607843137254902,"blue":0.4196078431372549},"has_smock":true},"pose":{"hips":{"x":-0.18749632444165598,"y":0.5786619109872195,"z":0.08560307781635385},"heading":0.058879426452165554,"lean":-0.14741862410610998,"tilt":-0.1371846333785017,"nod":-0.16508064416696877,"look":-0.8415850303954716,"arms":[{"swing":0.0011497836140238818,"spread":0.7130910660303252,"twist":-1.5006219753411985,"bend":0.4159021343967695,"grip":{"tilt":2.5450822379112665,"dip":0.46078785252677845,"roll":0.5390063270578672,"hold":0.915494457538017}},{"swing":-0.36053382816133817,"spread":1.2648850174072446,"twist":1.2732339274419913,"bend":0.9540360658127508,"grip":{"tilt":-0.9193365800431288,"dip":0.5,"roll":-0.710820763752164,"hold":0.6045394686180102}}],"feet":[{"at":{"x":-0.09827496325474222,"y":0,"z":0.043485868272907256},"heading":0.058879426452165554,"point":0},{"at":{"x":-0.25787338163589724,"y":0,"z":0.3548964984150475},"heading":0.058879426452165554,"point":0}],"sleepy":0,"mouth":0},"props":["broom",null]},"help":{"beside":{"looks":{"build":{"leg_bone":0.29527370123003716,"arm_bone":0.22388094287449975,"spine":0.43092917481931653,"girth":0.10254627203392624,"head":0.11668372259235298},"hat":"sun_hat","wood":{"red":0.9490196078431372,"green":0.8274509803921568,"blue":0.6274509803921569},"paint":{"red":0.1843137254901961,"green":0.5607843137254902,"blue":0.4196078431372549},"has_smock":true},"pose":{"hips":{"x":-0.38682829683307135,"y":0.4698174791435316,"z":-0.08508133419531987},"heading":1.5288558426345766,"lean":1.6,"tilt":-0.03659614785189093,"nod":-0.8,"look":0.8569970822530248,"arms":[{"swing":3.0280867547135846,"spread":1.7,"twist":0.21922569728493985,"bend":1.4054508894170668,"grip":{"tilt":0.06068271284876845,"dip":0.47260844328612034,"roll":0.7731373328951149,"hold":0.04015049149214346}},{"swing":1.7915214364251564,"spread":0.5002310908644578,"twist":0.5788208758429773,"bend":1.4070936392520121,"grip":{"tilt":-3.4921726730182403,"dip":-0.5,"roll":-0.5960972959760341,"hold":0.09434484738652965}}],"feet":[{"at":{"x":-0.03247537061613313,"y":0,"z":-0.38646505771083106},"heading":1.5288558426345766,"point":0},{"at":{"x":-0.5506220984658295,"y":0,"z":0.23974318110244833},"heading":1.5288558426345766,"point":0}],"sleepy":0,"mouth":0},"props":["bucket",null]}}}}
{"thing_name":"reindeer","rival":{"child":{"name":"Sunna","looks":{"build":{"leg_bone":0.28019951615323385,"arm_bone":0.2117371231143278,"spine":0.3848108121296823,"girth":0.09994458094113486,"head":0.12504959932951823},"hat":"bobble_hat","wood":{"red":0.9490196078431372,"green":0.8274509803921568,"blue":0.6274509803921569},"paint":{"red":0.5764705882352941,"green":0.3137254901960784,"blue":0.6274509803921569},"has_smock":true}},"temper":"fidget","friend":{"name":"Runa","looks":{"build":{"leg_bone":0.24849594402245084,"arm_bone":0.1927677156938479,"spine":0.36651367771227644,"girth":0.10117957609610846,"head":0.12025754968195322},"hat":"pigtails","wood":{"red":0.9490196078431372,"green":0.8274509803921568,"blue":0.6274509803921569},"paint":{"red":0.5764705882352941,"green":0.3137254901960784,"blue":0.6274509803921569},"has_smock":false}}},"disguise":{"star":{"looks":{"build":{"leg_bone":0.28019951615323385,"arm_bone":0.2117371231143278,"spine":0.3848108121296823,"girth":0.09994458094113486,"head":0.12504959932951823},"hat":"bobble_hat","wood":{"red":0.9490196078431372,"green":0.8274509803921568,"blue":0.6274509803921569},"paint":{"red":0.5764705882352941,"green":0.3137254901960784,"blue":0.6274509803921569},"has_smock":true},"pose":{"hips":{"x":0.1337100164020383,"y":0.5900706980755578,"z":-0.028929172656072318},"heading":-1.2139218713959519,"lean":-0.34678656276548153,"tilt":0.03369129473415499,"nod":-0.8,"look":-0.6794435239291534,"arms":[{"swing":2.398012966502857,"spread":-0.27903455152224027,"twist":-1.321743416026756,"bend":1.0434923979289983,"grip":{"tilt":0.8179886999028243,"dip":0.456675115072024,"roll":0.331534961400136,"hold":0.46221671306427703}},{"swing":2.9622798977660674,"spread":-0.37949442202091166,"twist":-0.5472730597562329,"bend":0.8781393231493404,"grip":{"tilt":-0.3021770407757396,"dip":0.023636700655686207,"roll":-0.07712422456173926,"hold":0.9594795580484086}}],"feet":[{"at":{"x":0.25322196404478375,"y":0,"z":0.032627568677277945},"heading":-1.2139218713959519,"point":0},{"at":{"x":0.03749464190722595,"y":0,"z":-0.1419923006280463},"heading":-1.2139218713959519,"point":0}],"sleepy":0,"mouth":0},"props":["branch","branch"]},"help":{"beside":{"looks":{"build":{"leg_bone":0.24849594402245084,"arm_bone":0.1927677156938479,"spine":0.36651367771227644,"girth":0.10117957609610846,"head":0.12025754968195322},"hat":"pigtails","wood":{"red":0.9490196078431372,"green":0.8274509803921568,"blue":0.6274509803921569},"paint":{"red":0.5764705882352941,"green":0.3137254901960784,"blue":0.6274509803921569},"has_smock":false},"pose":{"hips":{"x":-0.580821808677659,"y":0.5328805409362213,"z":0.006269808531555511},"heading":2.1535732153004816,"lean":1.0423936598716796,"tilt":0.43106150989953235,"nod":0.6,"look":-0.6791499699067299,"arms":[{"swing":-0.7747569724230503,"spread":-0.23068321484273774,"twist":-1.5318621386609725,"bend":0.1984977378846237,"grip":{"tilt":0.29969302048260715,"dip":-0.004806932926233284,"roll":-0.8,"hold":0.23935547855411887}},{"swing":2.259202163896219,"spread":0.6742826344949804,"twist":-0.6657069938114011,"bend":0.6593390113205104,"grip":{"tilt":-0.6247553241140227,"dip":0.28064846592720727,"roll":-0.4970669701819581,"hold":1}}],"feet":[{"at":{"x":-0.678000613847159,"y":0,"z":-0.23185876824281598},"heading":2.1535732153004816,"point":0},{"at":{"x":-0.3930883827540297,"y":0,"z":0.03743731210372055},"heading":2.1535732153004816,"point":0}],"sleepy":0,"mouth":0},"props":[null,null]}}}}
{"thing_name":"spruce","rival":{"child":{"name":"Ante","looks":{"build":{"leg_bone":0.31354351073259024,"arm_bone":0.22667735451933463,"spine":0.44275781966434336,"girth":0.11298256997150073,"head":0.12648242020827613},"hat":"sun_hat","wood":{"red":0.9490196078431372,"green":0.8274509803921568,"blue":0.6274509803921569},"paint":{"red":0.8980392156862745,"green":0.44313725490196076,"blue":0.6039215686274509},"has_smock":true}},"temper":"dreamer","friend":{"name":"Pekka","looks":{"build":{"leg_bone":0.2901025498735632,"arm_bone":0.22123485094188056,"spine":0.4244914322330947,"girth":0.107401538999411,"head":0.12327508749458285},"hat":"bobble_hat","wood":{"red":0.9490196078431372,"green":0.8274509803921568,"blue":0.6274509803921569},"paint":{"red":0.8980392156862745,"green":0.44313725490196076,"blue":0.6039215686274509},"has_smock":false}}},"disguise":{"star":{"looks":{"build":{"leg_bone":0.31354351073259024,"arm_bone":0.22667735451933463,"spine":0.44275781966434336,"girth":0.11298256997150073,"head":0.12648242020827613},"hat":"sun_hat","wood":{"red":0.9490196078431372,"green":0.8274509803921568,"blue":0.6274509803921569},"paint":{"red":0.8980392156862745,"green":0.44313725490196076,"blue":0.6039215686274509},"has_smock":true},"pose":{"hips":{"x":-0.13234098096517732,"y":0.40760656395236733,"z":-0.10159201279821439},"heading":2.6271034794023946,"lean":0.206113504439765,"tilt":0.06187953983530112,"nod":0.3872366917073666,"look":-0.08450309203477045,"arms":[{"swing":2.111271568085154,"spread":-0.10856141958528505,"twist":-0.7794882236025514,"bend":0.7038725809521319,"grip":{"tilt":0.648026062377042,"dip":-0.01665350615969982,"roll":0.24278709023062403,"hold":0.8091240550833761}},{"swing":2.5576269927164264,"spread":0.5512422433422182,"twist":-0.48986215814852274,"bend":2.2823169140048,"grip":{"tilt":2.486663983173263,"dip":0.49633687550262184,"roll":0.49943376022137564,"hold":1}}],"feet":[{"at":{"x":0.5237058582985668,"y":0,"z":-3.15262495253553},"heading":2.627103479402394,"point":0},{"at":{"x":2.7325064318604775,"y":0,"z":2.3612359316348774},"heading":2.627103479402394,"point":0}],"sleepy":0,"mouth":0},"props":["picket","picket"]},"help":{"carrying":{"looks":{"build":{"leg_bone":0.2901025498735632,"arm_bone":0.22123485094188056,"spine":0.4244914322330947,"girth":0.107401538999411,"head":0.12327508749458285},"hat":"bobble_hat","wood":{"red":0.9490196078431372,"green":0.8274509803921568,"blue":0.6274509803921569},"paint":{"red":0.8980392156862745,"green":0.44313725490196076,"blue":0.6039215686274509},"has_smock":false},"pose":{"hips":{"x":-0.023746873725319157,"y":0.6210176845669027,"z":-0.0033458087823809973},"heading":0.013297288426620667,"lean":0.17066665492280822,"tilt":-0.0435794727455869,"nod":0.5676177645455217,"look":1.00484089186197,"arms":[{"swing":0.6095489261661329,"spread":0.1252997160952434,"twist":0.10421188610508458,"bend":1.1960991622831405,"grip":{"tilt":-2.0966578324349197,"dip":0.2852672197937474,"roll":-0.019456015240257408,"hold":0.2849019945145892}},{"swing":0.7752964106054283,"spread":0.32734571314707483,"twist":-1.313337222877846,"bend":0.39338792146158397,"grip":{"tilt":2.162189637745467,"dip":-0.07247266593704836,"roll":0.1416649830724234,"hold":0.6947083458476114}}],"feet":[{"at":{"x":0.0669126101220007,"y":0,"z":-0.00008457912576915832},"heading":0.013297288426620667,"point":0},{"at":{"x":-0.10391311788576366,"y":0,"z":-0.04173186342004791},"heading":0.013297288426620667,"point":0}],"sleepy":0,"mouth":0},"props":["picket","picket"]}}}}
{"thing_name":"pump","rival":{"child":{"name":"Oskar","looks":{"build":{"leg_bone":0.2911435022640887,"arm_bone":0.19787518364307602,"spine":0.4047034660463487,"girth":0.10339152453418003,"head":0.1248553555382519},"hat":"bobble_hat","wood":{"red":0.9490196078431372,"green":0.8274509803921568,"blue":0.6274509803921569},"paint":{"red":0.8235294117647058,"green":0.27058823529411763,"blue":0.1843137254901961},"has_smock":true}},"temper":"stoic","friend":{"name":"Aili","looks":{"build":{"leg_bone":0.3008677133877199,"arm_bone":0.21775605353695915,"spine":0.4165065091678715,"girth":0.10910989292859694,"head":0.1252576012970415},"hat":"sun_hat","wood":{"red":0.9490196078431372,"green":0.8274509803921568,"blue":0.6274509803921569},"paint":{"red":0.8235294117647058,"green":0.27058823529411763,"blue":0.1843137254901961},"has_smock":false}}},"disguise":{"star":{"looks":{"build":{"leg_bone":0.2911435022640887,"arm_bone":0.19787518364307602,"spine":0.4047034660463487,"girth":0.10339152453418003,"head":0.1248553555382519},"hat":"bobble_hat","wood":{"red":0.9490196078431372,"green":0.8274509803921568,"blue":0.6274509803921569},"paint":{"red":0.8235294117647058,"green":0.27058823529411763,"blue":0.1843137254901961},"has_smock":true},"pose":{"hips":{"x":0.029735000132276763,"y":0.6150643866110493,"z":-0.018862173251622295},"heading":-0.16492891045591498,"lean":0.011450148166198385,"tilt":-0.16080737122106292,"nod":0.4382738048398242,"look":-1.075111413159073,"arms":[{"swing":0.5616165701756217,"spread":1.7,"twist":1.2809877669601404,"bend":0.8330684816533993,"grip":{"tilt":-3.2742658892574275,"dip":0.07657382290415211,"roll":-0.7298470850864432,"hold":1}},{"swing":2.833911879775819,"spread":0.5121127223563298,"twist":-1.3415083095909683,"bend":1.733813338171796,"grip":{"tilt":-0.701343193452661,"dip":0.47530331629218325,"roll":0.7871814440812158,"hold":0.9986280288615962}}],"feet":[{"at":{"x":0.11356012003823658,"y":0,"z":0.1690527356492695},"heading":-0.16492891045591498,"point":0},{"at":{"x":-0.01242021025407895,"y":0,"z":-0.14926282176526107},"heading":-0.16492891045591498,"point":0}],"sleepy":0,"mouth":0},"props":["bucket","oar"]},"help":"alone"}}
{"thing_name":"signpost","rival":{"child":{"name":"Lasse","looks":{"build":{"leg_bone":0.3055370520245643,"arm_bone":0.2170520422563558,"spine":0.4160904744259475,"girth":0.10531879260395734,"head":0.12602407897707807},"hat":"pointed_cap","wood":{"red":0.9490196078431372,"green":0.8274509803921568,"blue":0.6274509803921569},"paint":{"red":0.9098039215686274,"green":0.6392156862745098,"blue":0.09019607843137255},"has_smock":false}},"temper":"daredevil","friend":{"name":"Elle","looks":{"build":{"leg_bone":0.2751270436839598,"arm_bone":0.20021585207964196,"spine":0.40103435460336967,"girth":0.10050879068518812,"head":0.12677497932487244},"hat":"sun_hat","wood":{"red":0.9490196078431372,"green":0.8274509803921568,"blue":0.6274509803921569},"paint":{"red":0.9098039215686274,"green":0.6392156862745098,"blue":0.09019607843137255},"has_smock":false}}},"disguise":{"star":{"looks":{"build":{"leg_bone":0.3055370520245643,"arm_bone":0.2170520422563558,"spine":0.4160904744259475,"girth":0.10531879260395734,"head":0.12602407897707807},"hat":"pointed_cap","wood":{"red":0.9490196078431372,"green":0.8274509803921568,"blue":0.6274509803921569},"paint":{"red":0.9098039215686274,"green":0.6392156862745098,"blue":0.09019607843137255},"has_smock":false},"pose":{"hips":{"x":-0.059529894190856955,"y":0.6510952452386325,"z":-0.18606587325505552},"heading":2.3396840982666784,"lean":-0.04966502718039192,"tilt":-0.0011370468286873096,"nod":0.2247977124725538,"look":-0.21376016691929586,"arms":[{"swing":2.563338416208551,"spread":0.5069098705762571,"twist":-1.4928869820180228,"bend":1.3524814355934776,"grip":{"tilt":-1.5662800380013668,"dip":-0.33868160731064906,"roll":-0.29184869313622885,"hold":0.8443567459769641}},{"swing":2.7654124415005823,"spread":0.12875922060628525,"twist":0.7718236674932456,"bend":0.41368010019394325,"grip":{"tilt":-1.595905090918367,"dip":-0.4786216696258713,"roll":-0.4644841681936036,"hold":0.10022081933993793}}],"feet":[{"at":{"x":-0.1264531561437537,"y":0,"z":-0.27145408630302426},"heading":2.3396840982666784,"point":0},{"at":{"x":-0.051083119412251674,"y":0,"z":-0.13943775509988465},"heading":2.3396840982666784,"point":0}],"sleepy":0,"mouth":0},"props":["picket","picket"]},"help":{"beside":{"looks":{"build":{"leg_bone":0.2751270436839598,"arm_bone":0.20021585207964196,"spine":0.40103435460336967,"girth":0.10050879068518812,"head":0.12677497932487244},"hat":"sun_hat","wood":{"red":0.9490196078431372,"green":0.8274509803921568,"blue":0.6274509803921569},"paint":{"red":0.9098039215686274,"green":0.6392156862745098,"blue":0.09019607843137255},"has_smock":false},"pose":{"hips":{"x":-0.00696906504854425,"y":0.5884474278282911,"z":0.007500209297141971},"heading":1.094084052583687,"lean":0.04340985403862199,"tilt":0.22362386974718626,"nod":0.3154955452090958,"look":0.6653644329552532,"arms":[{"swing":-0.47031012554848417,"spread":1.3275428999244987,"twist":1.1222701644264044,"bend":1.5880834135253556,"grip":{"tilt":3.5,"dip":-0.44420653695231344,"roll":0.03414039924883211,"hold":1}},{"swing":0.8665892392718788,"spread":0.9250751717615397,"twist":1.2868392810255307,"bend":0.8187737057971504,"grip":{"tilt":0.0811879577346497,"dip":0.09397290041690709,"roll":0.1483599703596853,"hold":0.21307438058805972}}],"feet":[{"at":{"x":-0.1622425177557312,"y":0,"z":-0.10722532565963185},"heading":1.094084052583687,"point":0},{"at":{"x":0.17877588672697192,"y":0,"z":0.3873576826555704},"heading":1.094084052583687,"point":0}],"sleepy":0,"mouth":0},"props":[null,"oar"]}}}}
{"thing_name":"windmill","rival":{"child":{"name":"Liv","looks":{"build":{"leg_bone":0.2972674413851302,"arm_bone":0.2203898664755378,"spine":0.4086784088195424,"girth":0.0983936861112933,"head":0.11559362503285271},"hat":"bobble_hat","wood":{"red":0.9490196078431372,"green":0.8274509803921568,"blue":0.6274509803921569},"paint":{"red":0.10980392156862745,"green":0.6078431372549019,"blue":0.6901960784313725},"has_smock":true}},"temper":"show_off","friend":{"name":"Mikkel","looks":{"build":{"leg_bone":0.32291024119080974,"arm_bone":0.22677918677157527,"spine":0.43456830203831365,"girth":0.09972335619504305,"head":0.11782367986878606},"hat":"pointed_cap","wood":{"red":0.9490196078431372,"green":0.8274509803921568,"blue":0.6274509803921569},"paint":{"red":0.10980392156862745,"green":0.6078431372549019,"blue":0.6901960784313725},"has_smock":false}}},"disguise":{"star":{"looks":{"build":{"leg_bone":0.2972674413851302,"arm_bone":0.2203898664755378,"spine":0.4086784088195424,"girth":0.0983936861112933,"head":0.11559362503285271},"hat":"bobble_hat","wood":{"red":0.9490196078431372,"green":0.8274509803921568,"blue":0.6274509803921569},"paint":{"red":0.10980392156862745,"green":0.6078431372549019,"blue":0.6901960784313725},"has_smock":true},"pose":{"hips":{"x":-0.05798464998569202,"y":0.6257156699314276,"z":0.02759788042328714},"heading":-1.1711144601321168,"lean":-0.10263514883375507,"tilt":0.27398992139926537,"nod":0.5520243621225841,"look":0.4832333608309466,"arms":[{"swing":1.5772020425596915,"spread":-0.4,"twist":1.059701451498205,"bend":1.734896894151522,"grip":{"tilt":-0.854699587837902,"dip":-0.028225711580739388,"roll":-0.7137018339931154,"hold":0.8634449886921579}},{"swing":2.8785291254207626,"spread":1.1896005449548628,"twist":0.36287033574778144,"bend":0.18957252777842581,"grip":{"tilt":-0.8373452127503395,"dip":-0.14942965059271338,"roll":-0.7403946837253266,"hold":0.255230399562701}}],"feet":[{"at":{"x":-0.03890011343271281,"y":0,"z":0.31214424425766424},"heading":-1.1711144601321168,"point":0},{"at":{"x":0.12037076903820661,"y":0,"z":-0.4306127574940568},"heading":-1.1711144601321168,"point":0}],"sleepy":0,"mouth":0},"props":[null,"broom"]},"help":{"beside":{"looks":{"build":{"leg_bone":0.32291024119080974,"arm_bone":0.22677918677157527,"spine":0.43456830203831365,"girth":0.09972335619504305,"head":0.11782367986878606},"hat":"pointed_cap","wood":{"red":0.9490196078431372,"green":0.8274509803921568,"blue":0.6274509803921569},"paint":{"red":0.10980392156862745,"green":0.6078431372549019,"blue":0.6901960784313725},"has_smock":false},"pose":{"hips":{"x":0.05831486053613785,"y":0.589300342435758,"z":0.2346810268991651},"heading":-0.545243841218906,"lean":-0.11570273228810085,"tilt":0.24072513224587958,"nod":-0.44106417839572704,"look":0.07871805339495666,"arms":[{"swing":-0.9150389795667488,"spread":0.3304111234862817,"twist":-0.11684539629082631,"bend":0.7886981394737528,"grip":{"tilt":0.752424659100703,"dip":0.4744132822324981,"roll":-0.4131155944822944,"hold":0.07394436235180257}},{"swing":0.6853301762915421,"spread":0.7017011740158817,"twist":0.25245890953143424,"bend":0.19796407900683224,"grip":{"tilt":-1.053201388063302,"dip":-0.03636713661121638,"roll":-0.8,"hold":1}}],"feet":[{"at":{"x":0.2204223744037852,"y":0,"z":0.16241925705788676},"heading":-0.545243841218906,"point":0},{"at":{"x":0.015292232488103075,"y":0,"z":0.1025058951156674},"heading":-0.545243841218906,"point":0}],"sleepy":0,"mouth":0},"props":["oar",null]}}}}
{"thing_name":"cat","rival":{"child":{"name":"Saga","looks":{"build":{"leg_bone":0.27392680323813073,"arm_bone":0.21007434299765887,"spine":0.39828422093664123,"girth":0.10688263636368445,"head":0.12696925448600377},"hat":"bun","wood":{"red":0.9490196078431372,"green":0.8274509803921568,"blue":0.6274509803921569},"paint":{"red":0.8235294117647058,"green":0.27058823529411763,"blue":0.1843137254901961},"has_smock":true}},"temper":"stoic","friend":{"name":"Inga","looks":{"build":{"leg_bone":0.291425123612491,"arm_bone":0.19943879307018886,"spine":0.39660833565400627,"girth":0.10269366782314548,"head":0.1252322068946214},"hat":"sun_hat","wood":{"red":0.9490196078431372,"green":0.8274509803921568,"blue":0.6274509803921569},"paint":{"red":0.8235294117647058,"green":0.27058823529411763,"blue":0.1843137254901961},"has_smock":true}}},"disguise":{"star":{"looks":{"build":{"leg_bone":0.27392680323813073,"arm_bone":0.21007434299765887,"spine":0.39828422093664123,"girth":0.10688263636368445,"head":0.12696925448600377},"hat":"bun","wood":{"red":0.9490196078431372,"green":0.8274509803921568,"blue":0.6274509803921569},"paint":{"red":0.8235294117647058,"green":0.27058823529411763,"blue":0.1843137254901961},"has_smock":true},"pose":{"hips":{"x":-0.36305355970258296,"y":0.4265285587085084,"z":0.012163439338398122},"heading":0.05589919651718794,"lean":-0.09041505638488874,"tilt":-0.2758148164043015,"nod":0.387972123514831,"look":-0.7407498092009918,"arms":[{"swing":0.2084526544555422,"spread":0.8197420205402752,"twist":0.8890401444597703,"bend":2.099152274655871,"grip":{"tilt":-1.9208207296402964,"dip":-0.2124952936052677,"roll":-0.6735924738554007,"hold":0.5219792416841502}},{"swing":2.6529147744806454,"spread":0.2960568579709656,"twist":-1.5083908058372115,"bend":0.42978088402535264,"grip":{"tilt":-2.925237384775322,"dip":0.13739489032522464,"roll":0.23915481850907247,"hold":0}}],"feet":[{"at":{"x":-0.39763454351613337,"y":0,"z":-0.0016986648101267503},"heading":0.05589919651718794,"point":0},{"at":{"x":-0.4856861922453798,"y":0,"z":-0.05525815597664628},"heading":0.05589919651718794,"point":0}],"sleepy":0,"mouth":0},"props":[null,"picket"]},"help":{"beside":{"looks":{"build":{"leg_bone":0.291425123612491,"arm_bone":0.19943879307018886,"spine":0.39660833565400627,"girth":0.10269366782314548,"head":0.1252322068946214},"hat":"sun_hat","wood":{"red":0.9490196078431372,"green":0.8274509803921568,"blue":0.6274509803921569},"paint":{"red":0.8235294117647058,"green":0.27058823529411763,"blue":0.1843137254901961},"has_smock":true},"pose":{"hips":{"x":-0.07848698077281033,"y":0.6029705015528684,"z":-0.07169660851134925},"heading":-0.2617251985350023,"lean":1.6,"tilt":-0.38298946427490826,"nod":0.6,"look":0.08439923555129084,"arms":[{"swing":1.3760194943377588,"spread":1.207364396427969,"twist":-0.8760847082365542,"bend":1.1267653413258587,"grip":{"tilt":-0.31035089174324887,"dip":-0.3447185862765002,"roll":0.7051196054253949,"hold":0.7781746739036101}},{"swing":1.8137278402028503,"spread":1.4264905392787735,"twist":1.5858389341623336,"bend":0.40549467691432034,"grip":{"tilt":0.18130120289528473,"dip":-0.0234728767250897,"roll":-0.5121567966833565,"hold":0.5458809779385229}}],"feet":[{"at":{"x":0.29791898203520095,"y":0,"z":-0.44959715164726444},"heading":-0.2617251985350023,"point":0},{"at":{"x":-0.28701286207620025,"y":0,"z":0.37273521659021525},"heading":-0.2617251985350023,"point":0}],"sleepy":0,"mouth":0},"props":["branch",null]}}}}
{"thing_name":"cat","rival":{"child":{"name":"Eino","looks":{"build":{"leg_bone":0.2849995976992143,"arm_bone":0.20817256410937351,"spine":0.3880495435123679,"girth":0.09634596848055786,"head":0.12267344347765377},"hat":"bun","wood":{"red":0.9490196078431372,"green":0.8274509803921568,"blue":0.6274509803921569},"paint":{"red":0.5764705882352941,"green":0.3137254901960784,"blue":0.6274509803921569},"has_smock":true}},"temper":"fidget","friend":{"name":"Runa","looks":{"build":{"leg_bone":0.3079338142719359,"arm_bone":0.2391287619434585,"spine":0.44693223957694017,"girth":0.11226359386769198,"head":0.12679386593732506},"hat":"bobble_hat","wood":{"red":0.9490196078431372,"green":0.8274509803921568,"blue":0.6274509803921569},"paint":{"red":0.5764705882352941,"green":0.3137254901960784,"blue":0.6274509803921569},"has_smock":true}}},"disguise":{"star":{"looks":{"build":{"leg_bone":0.2849995976992143,"arm_bone":0.20817256410937351,"spine":0.3880495435123679,"girth":0.09634596848055786,"head":0.12267344347765377},"hat":"bun","wood":{"red":0.9490196078431372,"green":0.8274509803921568,"blue":0.6274509803921569},"paint":{"red":0.5764705882352941,"green":0.3137254901960784,"blue":0.6274509803921569},"has_smock":true},"pose":{"hips":{"x":-0.5134817143202519,"y":0.5933340234818529,"z":-0.0017520886973599434},"heading":0.6117586984369895,"lean":0.07562235549913564,"tilt":-0.1432908370089454,"nod":0.06030105921236903,"look":-0.3854399193593798,"arms":[{"swing":0.33102243045408397,"spread":0.533551350027594,"twist":-1.6,"bend":1.26850229959771,"grip":{"tilt":-2.4617394784158098,"dip":0.21889429019256423,"roll":-0.3009442750375988,"hold":0.8697647719571424}},{"swing":2.196432067466205,"spread":0.6480076818225016,"twist":-0.18686166453007985,"bend":0.030831867395229137,"grip":{"tilt":0.031069950180408035,"dip":-0.49009819855746023,"roll":0.028241980769325156,"hold":0.912745514492485}}],"feet":[{"at":{"x":-0.4362966835973016,"y":0,"z":-0.3783414029013023},"heading":0.6117586984369895,"point":0},{"at":{"x":-0.6206475771546908,"y":0,"z":0.34190483796013416},"heading":0.6117586984369895,"point":0}],"sleepy":0,"mouth":0},"props":["picket","bucket"]},"help":{"beside":{"looks":{"build":{"leg_bone":0.3079338142719359,"arm_bone":0.2391287619434585,"spine":0.44693223957694017,"girth":0.11226359386769198,"head":0.12679386593732506},"hat":"bobble_hat","wood":{"red":0.9490196078431372,"green":0.8274509803921568,"blue":0.6274509803921569},"paint":{"red":0.5764705882352941,"green":0.3137254901960784,"blue":0.6274509803921569},"has_smock":true},"pose":{"hips":{"x":-0.2859912667617995,"y":0.42557636788747905,"z":-0.09535548994371917},"heading":1.2947957366494662,"lean":1.6,"tilt":0.406120735509854,"nod":0.5957171839694169,"look":0.24396316182936656,"arms":[{"swing":2.9234859760787266,"spread":0.3685594099784919,"twist":-0.6353180883164083,"bend":0.31314301828069324,"grip":{"tilt":-0.048921346863128455,"dip":0.5,"roll":-0.7880616485014698,"hold":0.058619357992583554}},{"swing":3.0982763027727374,"spread":1.7,"twist":-0.38943288720238206,"bend":1.437530390676488,"grip":{"tilt":-0.08500054846378108,"dip":-0.4687541152809663,"roll":0.47635301169177935,"hold":0.6380738823372122}}],"feet":[{"at":{"x":-0.20575749872689422,"y":0,"z":-0.235563970820071},"heading":1.2947957366494662,"point":0},{"at":{"x":-0.05140446455617481,"y":0,"z":0.3890995799049618},"heading":1.2947957366494662,"point":0}],"sleepy":0,"mouth":0},"props":["picket","oar"]}}}}
{"thing_name":"cat","rival":{"child":{"name":"Ante","looks":{"build":{"leg_bone":0.3008913088047529,"arm_bone":0.22567636541269326,"spine":0.4250383257658104,"girth":0.10255029690608372,"head":0.12258839327131077},"hat":"bobble_hat","wood":{"red":0.9490196078431372,"green":0.8274509803921568,"blue":0.6274509803921569},"paint":{"red":0.9098039215686274,"green":0.6392156862745098,"blue":0.09019607843137255},"has_smock":false}},"temper":"dreamer","friend":{"name":"Aili","looks":{"build":{"leg_bone":0.27931330197095466,"arm_bone":0.20270371770714257,"spine":0.372902840162596,"girth":0.11461258179661193,"head":0.11770458269916714},"hat":"sun_hat","wood":{"red":0.9490196078431372,"green":0.8274509803921568,"blue":0.6274509803921569},"paint":{"red":0.9098039215686274,"green":0.6392156862745098,"blue":0.09019607843137255},"has_smock":true}}},"disguise":{"star":{"looks":{"build":{"leg_bone":0.3008913088047529,"arm_bone":0.22567636541269326,"spine":0.4250383257658104,"girth":0.10255029690608372,"head":0.12258839327131077},"hat":"bobble_hat","wood":{"red":0.9490196078431372,"green":0.8274509803921568,"blue":0.6274509803921569},"paint":{"red":0.9098039215686274,"green":0.6392156862745098,"blue":0.09019607843137255},"has_smock":false},"pose":{"hips":{"x":-0.3615213469076545,"y":0.39811152856789656,"z":-0.00650978959982113},"heading":-3.1008739503281375,"lean":-0.04520919519511511,"tilt":0.16136184773317813,"nod":0.09586044205055523,"look":0.9296919746321479,"arms":[{"swing":0.2970463715406941,"spread":-0.07894486010095203,"twist":0.32877165258306507,"bend":1.6257636415335475,"grip":{"tilt":0.2444611273095297,"dip":0.3205167063222823,"roll":-0.13052065074189903,"hold":0.31281178396038134}},{"swing":0.7355542663729716,"spread":-0.2503359814789132,"twist":-0.7222130918853885,"bend":1.5250460944264617,"grip":{"tilt":1.0675238080226093,"dip":0.06502393260359224,"roll":0.8,"hold":0.6167599180148697}}],"feet":[{"at":{"x":-0.5991691163884363,"y":0,"z":0.20790257850105473},"heading":-3.1008739503281375,"point":0},{"at":{"x":-0.43802918922755085,"y":0,"z":0.03560543025661277},"heading":-3.1008739503281375,"point":0}],"sleepy":0,"mouth":0},"props":["picket",null]},"help":{"beside":{"looks":{"build":{"leg_bone":0.27931330197095466,"arm_bone":0.20270371770714257,"spine":0.372902840162596,"girth":0.11461258179661193,"head":0.11770458269916714},"hat":"sun_hat","wood":{"red":0.9490196078431372,"green":0.8274509803921568,"blue":0.6274509803921569},"paint":{"red":0.9098039215686274,"green":0.6392156862745098,"blue":0.09019607843137255},"has_smock":true},"pose":{"hips":{"x":-0.023301187534329217,"y":0.36310729256224106,"z":-0.015767805200244712},"heading":-0.6481331667208196,"lean":1.3375674605794479,"tilt":-0.4226284849108991,"nod":-0.7418566938490747,"look":0.2880033544107356,"arms":[{"swing":1.3144098963899908,"spread":0.8845681064036717,"twist":-1.5564486320805937,"bend":1.1198174725536019,"grip":{"tilt":-0.48540848489555904,"dip":-0.4267451825912262,"roll":0.6783799472985153,"hold":0.6820727600881459}},{"swing":1.4171469132923007,"spread":-0.18512283812745936,"twist":1.6,"bend":1.2263025543952653,"grip":{"tilt":-1.6259506714534973,"dip":-0.15004922556414169,"roll":0.40008968065411354,"hold":0.4192045570481213}}],"feet":[{"at":{"x":0.3428877109804657,"y":0,"z":0.20953040146805393},"heading":-0.6481331667208196,"point":0},{"at":{"x":-0.2433995793733132,"y":0,"z":0.07895285203428794},"heading":-0.6481331667208196,"point":0}],"sleepy":0,"mouth":0},"props":["branch",null]}}}}
{"thing_name":"cat","rival":{"child":{"name":"Isak","looks":{"build":{"leg_bone":0.3112140254520606,"arm_bone":0.23351151353775385,"spine":0.42124734512655826,"girth":0.09836738096350743,"head":0.12193195780558917},"hat":"bun","wood":{"red":0.9490196078431372,"green":0.8274509803921568,"blue":0.6274509803921569},"paint":{"red":0.1843137254901961,"green":0.5607843137254902,"blue":0.4196078431372549},"has_smock":false}},"temper":"daredevil","friend":{"name":"Nils","looks":{"build":{"leg_bone":0.29093885136445513,"arm_bone":0.21035969329570403,"spine":0.41643308810923757,"girth":0.10421135381596254,"head":0.12165298387016989},"hat":"pointed_cap","wood":{"red":0.9490196078431372,"green":0.8274509803921568,"blue":0.6274509803921569},"paint":{"red":0.1843137254901961,"green":0.5607843137254902,"blue":0.4196078431372549},"has_smock":true}}},"disguise":{"star":{"looks":{"build":{"leg_bone":0.3112140254520606,"arm_bone":0.23351151353775385,"spine":0.42124734512655826,"girth":0.09836738096350743,"head":0.12193195780558917},"hat":"bun","wood":{"red":0.9490196078431372,"green":0.8274509803921568,"blue":0.6274509803921569},"paint":{"red":0.1843137254901961,"green":0.5607843137254902,"blue":0.4196078431372549},"has_smock":false},"pose":{"hips":{"x":-0.44120879021154963,"y":0.6590169521843376,"z":-0.014043641498243047},"heading":-0.5624015565616675,"lean":0.04125719032456945,"tilt":0.133846089671718,"nod":0.5150812320151145,"look":-0.6053039140427097,"arms":[{"swing":-0.6415540282738701,"spread":-0.165587867729818,"twist":1.528946556002102,"bend":0.13754216520987705,"grip":{"tilt":0.007260143361570349,"dip":0.036698234938873614,"roll":0.555908237959297,"hold":0.6955657389791562}},{"swing":1.9870789286418173,"spread":-0.29481116969709387,"twist":1.360204087405988,"bend":1.6729849379890065,"grip":{"tilt":-2.4540681876305244,"dip":0.39372506939042484,"roll":0.28467548836618756,"hold":0.036990025823081335}}],"feet":[{"at":{"x":-0.3539443337323501,"y":0,"z":0.03515435349557817},"heading":-0.5624015565616675,"point":0},{"at":{"x":-0.4548265191716271,"y":0,"z":-0.12240092765295296},"heading":-0.5624015565616675,"point":0}],"sleepy":0,"mouth":0},"props":["broom","picket"]},"help":{"beside":{"looks":{"build":{"leg_bone":0.29093885136445513,"arm_bone":0.21035969329570403,"spine":0.41643308810923757,"girth":0.10421135381596254,"head":0.12165298387016989},"hat":"pointed_cap","wood":{"red":0.9490196078431372,"green":0.8274509803921568,"blue":0.6274509803921569},"paint":{"red":0.1843137254901961,"green":0.5607843137254902,"blue":0.4196078431372549},"has_smock":true},"pose":{"hips":{"x":-0.15764507529233207,"y":0.4587950637435859,"z":0.2561420486924265},"heading":2.0901157501289185,"lean":1.6,"tilt":-0.09205724160770216,"nod":0.6,"look":0.47922879104943644,"arms":[{"swing":-0.8418718377509492,"spread":-0.4,"twist":-1.0735103754523525,"bend":1.1619554398509562,"grip":{"tilt":2.2892554710942186,"dip":0.10467774197965891,"roll":0.06878986465313214,"hold":0.2941962960096983}},{"swing":0.20545525242392593,"spread":1.7,"twist":-1.399664263349589,"bend":0.7737628811922082,"grip":{"tilt":-0.03387088138020607,"dip":0.4849401890812281,"roll":-0.7631386311099966,"hold":0.01805138286834032}}],"feet":[{"at":{"x":0.14084713991657496,"y":0,"z":-0.14049257306209173},"heading":2.0901157501289185,"point":0},{"at":{"x":-0.4961089873710715,"y":0,"z":0.5317439244403743},"heading":2.0901157501289185,"point":0}],"sleepy":0,"mouth":0},"props":["picket","picket"]}}}}
{"thing_name":"cat","rival":{"child":{"name":"Ivar","looks":{"build":{"leg_bone":0.2707117698841587,"arm_bone":0.18519971538637284,"spine":0.3579835116214373,"girth":0.10610824620923862,"head":0.11684365007462448},"hat":"pigtails","wood":{"red":0.9490196078431372,"green":0.8274509803921568,"blue":0.6274509803921569},"paint":{"red":0.8980392156862745,"green":0.44313725490196076,"blue":0.6039215686274509},"has_smock":true}},"temper":"show_off","friend":{"name":"Helmi","looks":{"build":{"leg_bone":0.27254101556722066,"arm_bone":0.2087945202553479,"spine":0.39249427922419855,"girth":0.11201214299841625,"head":0.11605801068667783},"hat":"pigtails","wood":{"red":0.9490196078431372,"green":0.8274509803921568,"blue":0.6274509803921569},"paint":{"red":0.8980392156862745,"green":0.44313725490196076,"blue":0.6039215686274509},"has_smock":true}}},"disguise":{"star":{"looks":{"build":{"leg_bone":0.2707117698841587,"arm_bone":0.18519971538637284,"spine":0.3579835116214373,"girth":0.10610824620923862,"head":0.11684365007462448},"hat":"pigtails","wood":{"red":0.9490196078431372,"green":0.8274509803921568,"blue":0.6274509803921569},"paint":{"red":0.8980392156862745,"green":0.44313725490196076,"blue":0.6039215686274509},"has_smock":true},"pose":{"hips":{"x":-0.3365359650796596,"y":0.5791190230999148,"z":-0.025080893314549973},"heading":-1.308422007754709,"lean":-0.14835331761501724,"tilt":-0.15447033645544458,"nod":0.1477121903604044,"look":-0.4504185350214891,"arms":[{"swing":-0.6414295776120043,"spread":1.6194104200224115,"twist":-0.25703434406767,"bend":0.034549578589269804,"grip":{"tilt":3.5,"dip":0.5,"roll":0.8,"hold":1}},{"swing":2.330662384049297,"spread":1.0149550431735481,"twist":-0.7041446891170665,"bend":0.13009832203122826,"grip":{"tilt":3.302999604085767,"dip":0.16442814424622568,"roll":-0.031481482731541346,"hold":0.2561619530916124}}],"feet":[{"at":{"x":-0.30026449372206104,"y":0,"z":0.01846295013394924},"heading":-1.308422007754709,"point":0},{"at":{"x":-0.5590096534522572,"y":0,"z":-0.13702165819666237},"heading":-1.308422007754709,"point":0}],"sleepy":0,"mouth":0},"props":["bucket","picket"]},"help":{"beside":{"looks":{"build":{"leg_bone":0.27254101556722066,"arm_bone":0.2087945202553479,"spine":0.39249427922419855,"girth":0.11201214299841625,"head":0.11605801068667783},"hat":"pigtails","wood":{"red":0.9490196078431372,"green":0.8274509803921568,"blue":0.6274509803921569},"paint":{"red":0.8980392156862745,"green":0.44313725490196076,"blue":0.6039215686274509},"has_smock":true},"pose":{"hips":{"x":-0.23512000632816546,"y":0.5345974868802036,"z":-0.006480082531983985},"heading":1.3077574452682255,"lean":1.6,"tilt":0.41410523988618153,"nod":0.6,"look":0.02406310604266864,"arms":[{"swing":2.8529683127794527,"spread":0.5463440072476674,"twist":-0.9332402096420541,"bend":0.989229377201397,"grip":{"tilt":-0.23774542738705431,"dip":-0.44798965212760244,"roll":0.6964851207354537,"hold":0.9461577309115722}},{"swing":1.207888070405931,"spread":0.8765540751453447,"twist":0.44472506533759515,"bend":2.2372556854730683,"grip":{"tilt":-2.865016125195472,"dip":0.3613234560590071,"roll":0.18951032282769767,"hold":0.020258213577412212}}],"feet":[{"at":{"x":0.26462205831903435,"y":0,"z":-0.03378048693893556},"heading":1.3077574452682255,"point":0},{"at":{"x":-0.5806094277763866,"y":0,"z":0.2190811125519844},"heading":1.3077574452682255,"point":0}],"sleepy":0,"mouth":0},"props":["branch",null]}}}}
{"thing_name":"cat","rival":{"child":{"name":"Ragna","looks":{"build":{"leg_bone":0.2624032291789838,"arm_bone":0.19591244985635686,"spine":0.37067006430229765,"girth":0.10344976273674761,"head":0.1180407305944997},"hat":"sun_hat","wood":{"red":0.9490196078431372,"green":0.8274509803921568,"blue":0.6274509803921569},"paint":{"red":0.10980392156862745,"green":0.6078431372549019,"blue":0.6901960784313725},"has_smock":true}},"temper":"dreamer","friend":{"name":"Sunna","looks":{"build":{"leg_bone":0.3114560811699842,"arm_bone":0.22962674431229255,"spine":0.420534020136368,"girth":0.09811019392093057,"head":0.1253170449237631},"hat":"pointed_cap","wood":{"red":0.9490196078431372,"green":0.8274509803921568,"blue":0.6274509803921569},"paint":{"red":0.10980392156862745,"green":0.6078431372549019,"blue":0.6901960784313725},"has_smock":true}}},"disguise":{"star":{"looks":{"build":{"leg_bone":0.2624032291789838,"arm_bone":0.19591244985635686,"spine":0.37067006430229765,"girth":0.10344976273674761,"head":0.1180407305944997},"hat":"sun_hat","wood":{"red":0.9490196078431372,"green":0.8274509803921568,"blue":0.6274509803921569},"paint":{"red":0.10980392156862745,"green":0.6078431372549019,"blue":0.6901960784313725},"has_smock":true},"pose":{"hips":{"x":-0.31125101627378965,"y":0.5641173681979317,"z":-0.0027460265838419535},"heading":-0.5941690270598996,"lean":0.1526668845077949,"tilt":-0.25931433384530833,"nod":-0.7997058694053426,"look":1.0118841431640557,"arms":[{"swing":1.1622331324700919,"spread":0.29884078115612484,"twist":-1.0490401967453242,"bend":1.249434832776514,"grip":{"tilt":-3.097935140885961,"dip":0.47259286138610834,"roll":0.1234129789865922,"hold":0.13486780645514626}},{"swing":-0.4671136879152036,"spread":0.38985899326022594,"twist":1.2305016656738892,"bend":0.3845020967949721,"grip":{"tilt":0.18611489657264157,"dip":-0.48652541044326675,"roll":-0.013705802756579483,"hold":0.11137597642792277}}],"feet":[{"at":{"x":-0.3854501098072876,"y":0,"z":-0.046347833565548606},"heading":-0.5941690270598996,"point":0},{"at":{"x":-0.5284022730981865,"y":0,"z":-0.1352437621239491},"heading":-0.5941690270598996,"point":0}],"sleepy":0,"mouth":0},"props":["picket","picket"]},"help":{"beside":{"looks":{"build":{"leg_bone":0.3114560811699842,"arm_bone":0.22962674431229255,"spine":0.420534020136368,"girth":0.09811019392093057,"head":0.1253170449237631},"hat":"pointed_cap","wood":{"red":0.9490196078431372,"green":0.8274509803921568,"blue":0.6274509803921569},"paint":{"red":0.10980392156862745,"green":0.6078431372549019,"blue":0.6901960784313725},"has_smock":true},"pose":{"hips":{"x":-0.28231635807621897,"y":0.40489290552097945,"z":-0.28088464344125186},"heading":0.10356378841731584,"lean":1.6,"tilt":-0.4994442276449546,"nod":0.6,"look":-0.44738186069338925,"arms":[{"swing":2.009598233802842,"spread":0.4786092031650734,"twist":-0.9000004370294347,"bend":1.312656302106464,"grip":{"tilt":-0.3761591062975331,"dip":-0.5,"roll":0.7718393773320134,"hold":0.06536460801377844}},{"swing":2.255425204046857,"spread":0.36191823650465804,"twist":-1.402492981593572,"bend":1.2269164480300305,"grip":{"tilt":-3.5,"dip":0.47137741929503996,"roll":0.29598790631730815,"hold":0}}],"feet":[{"at":{"x":0.1821038943851032,"y":0,"z":-0.6152964200574093},"heading":0.10356378841731584,"point":0},{"at":{"x":-0.21757775105813396,"y":0,"z":-0.21543182967675722},"heading":0.10356378841731584,"point":0}],"sleepy":0,"mouth":0},"props":["branch",null]}}}}
{"thing_name":"spruce","rival":{"child":{"name":"Tove","looks":{"build":{"leg_bone":0.30585907810601726,"arm_bone":0.22075535480621478,"spine":0.4278042506697258,"girth":0.09569855536801954,"head":0.12261504347725646},"hat":"bobble_hat","wood":{"red":0.9490196078431372,"green":0.8274509803921568,"blue":0.6274509803921569},"paint":{"red":0.9098039215686274,"green":0.6392156862745098,"blue":0.09019607843137255},"has_smock":true}},"temper":"show_off","friend":{"name":"Ylva","looks":{"build":{"leg_bone":0.3111201861126537,"arm_bone":0.22235659877626085,"spine":0.43138655913261886,"girth":0.11107875691751765,"head":0.12319942634876276},"hat":"bun","wood":{"red":0.9490196078431372,"green":0.8274509803921568,"blue":0.6274509803921569},"paint":{"red":0.9098039215686274,"green":0.6392156862745098,"blue":0.09019607843137255},"has_smock":true}}},"disguise":{"star":{"looks":{"build":{"leg_bone":0.30585907810601726,"arm_bone":0.22075535480621478,"spine":0.4278042506697258,"girth":0.09569855536801954,"head":0.12261504347725646},"hat":"bobble_hat","wood":{"red":0.9490196078431372,"green":0.8274509803921568,"blue":0.6274509803921569},"paint":{"red":0.9098039215686274,"green":0.6392156862745098,"blue":0.09019607843137255},"has_smock":true},"pose":{"hips":{"x":1.5083003331703468,"y":0.5313380088914643,"z":2.8179083190716128},"heading":0.7994294717247685,"lean":0.4023143864241679,"tilt":0.07679595188490639,"nod":0.31099562371907385,"look":0.5227157319417624,"arms":[{"swing":2.508265488616434,"spread":0.45499486063286654,"twist":0.6958745628643463,"bend":0.10129460119697359,"grip":{"tilt":-2.480035476942313,"dip":0.15364556665362844,"roll":0.080767433899358,"hold":0.8178320806533234}},{"swing":2.1837301070864585,"spread":-0.39577000064891793,"twist":-0.846549423473322,"bend":1.568204640529202,"grip":{"tilt":2.5003861175100237,"dip":-0.01353111325685167,"roll":0.5181730851538661,"hold":0.9323369190224562}}],"feet":[{"at":{"x":10.621683921964756,"y":0,"z":1.7175930695823378},"heading":0.7994294717247694,"point":0},{"at":{"x":5.932854696743757,"y":0,"z":2.152689489648931},"heading":0.7994294717247694,"point":0}],"sleepy":0,"mouth":0},"props":["picket","picket"]},"help":{"carrying":{"looks":{"build":{"leg_bone":0.3111201861126537,"arm_bone":0.22235659877626085,"spine":0.43138655913261886,"girth":0.11107875691751765,"head":0.12319942634876276},"hat":"bun","wood":{"red":0.9490196078431372,"green":0.8274509803921568,"blue":0.6274509803921569},"paint":{"red":0.9098039215686274,"green":0.6392156862745098,"blue":0.09019607843137255},"has_smock":true},"pose":{"hips":{"x":-0.008871823003147506,"y":0.6644502998539641,"z":0.01242219119172719},"heading":-0.26095025116456577,"lean":-0.03985875685510336,"tilt":-0.01664221784745982,"nod":0.6,"look":-0.8176081796800911,"arms":[{"swing":0.2540984820793428,"spread":0.05341738715070655,"twist":-1.2958311311742672,"bend":0.9652864505536011,"grip":{"tilt":0.966131964111953,"dip":0.24995387042317702,"roll":-0.34093806335083304,"hold":0.9547181173338172}},{"swing":0.8376759175593286,"spread":-0.10585175331657845,"twist":0.5762494886504862,"bend":0.592765171659312,"grip":{"tilt":2.1776675410414406,"dip":-0.27411127756309706,"roll":0.006712183327058677,"hold":0.0202275572045739}}],"feet":[{"at":{"x":0.06479154290959824,"y":0,"z":0.020914038875178856},"heading":-0.26095025116456577,"point":0},{"at":{"x":-0.056067236111458446,"y":0,"z":-0.017227188632194093},"heading":-0.26095025116456577,"point":0}],"sleepy":0,"mouth":0},"props":["picket","picket"]}}}}
{"thing_name":"spruce","rival":{"child":{"name":"Saga","looks":{"build":{"leg_bone":0.2816635530318366,"arm_bone":0.192793784952563,"spine":0.37975757264874516,"girth":0.09744962280194332,"head":0.11999534949689204},"hat":"pointed_cap","wood":{"red":0.9490196078431372,"green":0.8274509803921568,"blue":0.6274509803921569},"paint":{"red":0.8980392156862745,"green":0.44313725490196076,"blue":0.6039215686274509},"has_smock":true}},"temper":"daredevil","friend":{"name":"Liv","looks":{"build":{"leg_bone":0.28552975200939457,"arm_bone":0.21077294102858993,"spine":0.38132858810252407,"girth":0.10049045671483799,"head":0.12641483999019357},"hat":"pigtails","wood":{"red":0.9490196078431372,"green":0.8274509803921568,"blue":0.6274509803921569},"paint":{"red":0.8980392156862745,"green":0.44313725490196076,"blue":0.6039215686274509},"has_smock":true}}},"disguise":{"star":{"looks":{"build":{"leg_bone":0.2816635530318366,"arm_bone":0.192793784952563,"spine":0.37975757264874516,"girth":0.09744962280194332,"head":0.11999534949689204},"hat":"pointed_cap","wood":{"red":0.9490196078431372,"green":0.8274509803921568,"blue":0.6274509803921569},"paint":{"red":0.8980392156862745,"green":0.44313725490196076,"blue":0.6039215686274509},"has_smock":true},"pose":{"hips":{"x":2.1557916028630166,"y":0.4880331696976618,"z":-3.8265778987658567},"heading":2.1917997273864813,"lean":0.018862134062922385,"tilt":0.1372944185381549,"nod":-0.12152549773332386,"look":-0.8682225926489222,"arms":[{"swing":2.4016280583094596,"spread":-0.31367759769536596,"twist":-1.0321488978763997,"bend":1.5169893261664091,"grip":{"tilt":-2.515490432223882,"dip":-0.04555113782253442,"roll":-0.15734106368027556,"hold":0.9283297473975174}},{"swing":2.7769601785221942,"spread":0.03877648805281037,"twist":-0.14047485860101688,"bend":0.600807115724773,"grip":{"tilt":-0.671256408077545,"dip":0.13996985379910956,"roll":-0.07670734441871045,"hold":0.9567479785815171}}],"feet":[{"at":{"x":-5.55379718708008,"y":0,"z":-3.115945122802571},"heading":2.1917997273864813,"point":0},{"at":{"x":1.7170656162840205,"y":0,"z":-2.8506955818295423},"heading":2.1917997273864813,"point":0}],"sleepy":0,"mouth":0},"props":["picket","picket"]},"help":{"carrying":{"looks":{"build":{"leg_bone":0.28552975200939457,"arm_bone":0.21077294102858993,"spine":0.38132858810252407,"girth":0.10049045671483799,"head":0.12641483999019357},"hat":"pigtails","wood":{"red":0.9490196078431372,"green":0.8274509803921568,"blue":0.6274509803921569},"paint":{"red":0.8980392156862745,"green":0.44313725490196076,"blue":0.6039215686274509},"has_smock":true},"pose":{"hips":{"x":-0.018950795041399526,"y":0.6092458775704276,"z":0.013035580196538925},"heading":0.4089060074836595,"lean":0.4653144180896819,"tilt":-0.12125020270676339,"nod":0.11084046713175486,"look":-0.6137653092725028,"arms":[{"swing":1.5401709224918734,"spread":-0.09607154578564875,"twist":-0.20726106412924608,"bend":0.07458327199197032,"grip":{"tilt":1.030130409706216,"dip":0.46061526243863715,"roll":0.4966549883159886,"hold":0.9669664513853522}},{"swing":-0.06949480801281618,"spread":0.9802512359889894,"twist":-0.7535406675040179,"bend":0,"grip":{"tilt":-0.43918043306756555,"dip":-0.09949646878134626,"roll":-0.05691110295879847,"hold":0.5690581357339672}}],"feet":[{"at":{"x":0.11470010718343547,"y":0,"z":-0.1626658922431404},"heading":0.4089060074836595,"point":0},{"at":{"x":-0.07194748128169251,"y":0,"z":0.1408310150194018},"heading":0.4089060074836595,"point":0}],"sleepy":0,"mouth":0},"props":["picket","picket"]}}}}
