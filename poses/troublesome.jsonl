{"thing_name":"pump","rival":{"child":{"name":"Jon","looks":{"build":{"leg_bone":0.2606346322711597,"arm_bone":0.1965656133668434,"spine":0.3728615150549988,"girth":0.10072431216767963,"head":0.12190172880195413},"hat":"sun_hat","wood":{"red":0.9490196078431372,"green":0.8274509803921568,"blue":0.6274509803921569},"paint":{"red":0.23921568627450981,"green":0.2901960784313726,"blue":0.5490196078431373},"has_smock":true}},"temper":"stoic","friend":{"name":"Nils","looks":{"build":{"leg_bone":0.2950145403527287,"arm_bone":0.22038065780706106,"spine":0.4134154318073253,"girth":0.10970465934200466,"head":0.11985634483279495},"hat":"bobble_hat","wood":{"red":0.9490196078431372,"green":0.8274509803921568,"blue":0.6274509803921569},"paint":{"red":0.23921568627450981,"green":0.2901960784313726,"blue":0.5490196078431373},"has_smock":true}}},"disguise":{"star":{"looks":{"build":{"leg_bone":0.2606346322711597,"arm_bone":0.1965656133668434,"spine":0.3728615150549988,"girth":0.10072431216767963,"head":0.12190172880195413},"hat":"sun_hat","wood":{"red":0.9490196078431372,"green":0.8274509803921568,"blue":0.6274509803921569},"paint":{"red":0.23921568627450981,"green":0.2901960784313726,"blue":0.5490196078431373},"has_smock":true},"pose":{"hips":{"x":0.04225606094527439,"y":0.5595445031660377,"z":-0.08736278790526858},"heading":0.25059967628075236,"lean":0.01083565891652498,"tilt":-0.10002190262297497,"nod":-0.5401234683033233,"look":0.28116092334963905,"arms":[{"swing":2.8611632034237213,"spread":1.1137908800861929,"twist":-1.5538415416172404,"bend":1.04169739878155,"grip":{"tilt":-3.222719099330705,"dip":0.3916473830046189,"roll":-0.7103157163303162,"hold":0.14954957082463277}},{"swing":2.8748892752148243,"spread":0.11571684035794096,"twist":-1.5452488010837166,"bend":1.272765722200611,"grip":{"tilt":2.4043427275008167,"dip":-0.5,"roll":0.7446793864110622,"hold":0.7727702252084586}}],"feet":[{"at":{"x":0.08304625656185965,"y":0,"z":-0.04218823494745738},"heading":0.25059967628075236,"point":0},{"at":{"x":-0.026442205403207616,"y":0,"z":-0.06015369248503993},"heading":0.25059967628075236,"point":0}],"sleepy":0,"mouth":0},"props":["bucket","oar"]},"help":"alone"}}
{"thing_name":"coffee pot","rival":{"child":{"name":"Runa","looks":{"build":{"leg_bone":0.2606103599983401,"arm_bone":0.19986336416307526,"spine":0.35766790950238053,"girth":0.11404474267186827,"head":0.11604257294159977},"hat":"bun","wood":{"red":0.9490196078431372,"green":0.8274509803921568,"blue":0.6274509803921569},"paint":{"red":0.3843137254901961,"green":0.7803921568627451,"blue":0.6470588235294118},"has_smock":false}},"temper":"dreamer","friend":{"name":"Mikkel","looks":{"build":{"leg_bone":0.25092186891936114,"arm_bone":0.18477388115114893,"spine":0.35041157721302024,"girth":0.10137736577984881,"head":0.11875930388022746},"hat":"sun_hat","wood":{"red":0.9490196078431372,"green":0.8274509803921568,"blue":0.6274509803921569},"paint":{"red":0.3843137254901961,"green":0.7803921568627451,"blue":0.6470588235294118},"has_smock":true}}},"disguise":{"star":{"looks":{"build":{"leg_bone":0.2606103599983401,"arm_bone":0.19986336416307526,"spine":0.35766790950238053,"girth":0.11404474267186827,"head":0.11604257294159977},"hat":"bun","wood":{"red":0.9490196078431372,"green":0.8274509803921568,"blue":0.6274509803921569},"paint":{"red":0.3843137254901961,"green":0.7803921568627451,"blue":0.6470588235294118},"has_smock":false},"pose":{"hips":{"x":-0.2255877141394151,"y":0.5645577222119901,"z":-0.06736596839338434},"heading":0.1252085123551694,"lean":0.03012399713983195,"tilt":-0.11120074060108737,"nod":-0.1280630581697834,"look":-1.0149203677430108,"arms":[{"swing":3.141592653589793,"spread":0.2095825252398405,"twist":-0.7628283150373313,"bend":1.9134989384549221,"grip":{"tilt":2.8558789967548925,"dip":-0.183847812538346,"roll":-0.013134338640442198,"hold":0.8686622229269542}},{"swing":-0.2783049663247939,"spread":1.5543618766349763,"twist":1.073747978249914,"bend":1.41250745879125,"grip":{"tilt":-1.4595865481471975,"dip":-0.4534549620494698,"roll":-0.6235841789793206,"hold":0.040065108644683295}}],"feet":[{"at":{"x":-0.1404120195073952,"y":0,"z":-0.20308977942088174},"heading":0.1252085123551694,"point":0},{"at":{"x":-0.3602511097672314,"y":0,"z":-0.09721641597194818},"heading":0.1252085123551694,"point":0}],"sleepy":0,"mouth":0},"props":["bucket",null]},"help":{"beside":{"looks":{"build":{"leg_bone":0.25092186891936114,"arm_bone":0.18477388115114893,"spine":0.35041157721302024,"girth":0.10137736577984881,"head":0.11875930388022746},"hat":"sun_hat","wood":{"red":0.9490196078431372,"green":0.8274509803921568,"blue":0.6274509803921569},"paint":{"red":0.3843137254901961,"green":0.7803921568627451,"blue":0.6470588235294118},"has_smock":true},"pose":{"hips":{"x":0.17699355820394097,"y":0.45822740478911195,"z":0.013716989774208528},"heading":-1.550571682557676,"lean":1.5830670810338316,"tilt":-0.5,"nod":0.6,"look":-0.8819559690717149,"arms":[{"swing":-0.44156796242069685,"spread":0.8609057583542615,"twist":1.5890373040842916,"bend":0.16085310651815068,"grip":{"tilt":2.663757602954058,"dip":0.22961962649765721,"roll":-0.26324474331800396,"hold":0.8957562949557465}},{"swing":3.002002342202876,"spread":0.6067111439772469,"twist":0.08362274128859136,"bend":0.5821315814883025,"grip":{"tilt":-0.7468367897302215,"dip":0.2991044270058892,"roll":-0.6834413684984112,"hold":0.892495487982695}}],"feet":[{"at":{"x":0.10574013798501147,"y":0,"z":0.26328952464511995},"heading":-1.550571682557676,"point":0},{"at":{"x":0.038658640676451306,"y":0,"z":0.08405074382642577},"heading":-1.550571682557676,"point":0}],"sleepy":0,"mouth":0},"props":["broom",null]}}}}
