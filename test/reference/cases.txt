value 10000000 0 30 -86837348641917017463392964
value -1000000.125 7 100 -6790212674668703058634309772690273382555600550453905343278367377621548755292926887960206582677351
slope 1000000.125 2 40 -6790304849988210744996512083663775090
value 5000 4990 60 38035477288543508335453455772614105616362701021367774786880
slope 5000 5200 60 136355340391230661743514689402797049626998
value 1 1000 3000 231873783622631903290905558753819219718362085948515500430230858742739823614552010714224341511841621459678494274422137437841572558504
value 1e-300 3 1000 208333333333333333333333333333333333333333333333333333333333333333333333333333333333333333333333333
value 12.345 5 10000 13902564084780508452853349652063988841492407615611001774933031608710247976391797782186960950418698879146367515057943215573468770918739536862225126116205793090425833286290471666587649103577510871721737535051455501707379805490487026671453575579638723113720260506610679710387395253535496211896148771368069085117249607056890459039782817102490352246703259581307540554486263713455590390956837589300154352943779446190446800641042179542188633012625987333195463239416657136385388582485498201701616322072795116382137323210214157929720150166536185002528483815566712671095205957473253723500958972885681440705523158653309371332981400794350277922959665973229898963347569613395597586211179435894374729064676079623307589482640642079128175564373177709768906275468110752955105760371316282967352527772817760631476797458843655595886581377558654255214540376101430729115560867924353575954398861520544973282014729189003057557304717796081128419165922241630139997636230910153821082255037857657201247092078388304018735340880340821051910829147334569951674399471977471438433296044209216087627321310183904344913807600097504515153994938813967086984667363673963910695058025932844739923310101977760019119799759865113267983154617563924474685173773717315817346328083641374332693746009719043301993241746242325758439868300767592998880393079822359702308442348476633485318049641680322187802064003742111947541085544458535688032447929468579397040048171449371909623573577764055869726079844668136113062701893076375228544728178100816176827700718546046952914055200417832734182604067367093654112512494124745006715833668649844410877660070078195750767360380915066758425876857549606445130435977457900193405047887274422339749836054414318069910839106478293172091604283144189215860725284571876035824387301915607861894096226547806185804890124100758611139252295306834168907608848795045651239038562424677633680858930455393140772181721747629330102320534725845502435881831326278813288498137941241436314491769140040121772838940559335972215989223062971146992458180818261958526959942231191841112920227661875324468184220679193671491036100559813718477870236340564715343199405338283404051301830519332044414372051827253078225752317991754199207123582174535541347221282541224296911419545126344291402197034493749686537027615983202941591772394496814706851242658018407927480512875598306879564523167372954331528792442784011551663816797374663505889643265849662721973622740309179753741147811107090899142488469263384227111981032980823057791342968655423493900333221486660477130835859048873973954883314506646295392604560119161749114147277891941060040635349752109827067883062612505794743780916704851574976999847662966235840303789659082114285783974807237428808770196427681980003744078969165498400546115450729666505416152345188562005050598282043066358709214625245601065991201441136807336895304580359983191504530954208912988738497513032128720252770608701435196877273536857771864521490827135308194552946408225946096689927590712215673529859949784631511759064092196510647471314965381187343182304397139997233664186546565814902664369251977585927698241276732926289915612409263835220675507892724401547406022445429080929789581508740856413373474134667259827525279348120294163685484739230278712206519305612750688483212561784625608001420083602381355562882499775511819393384923633960729832906940229340196832427019909265327780423209456024449268511933292744942603810239285895444505941421790644091464793470424317324372099635986247369813352083737824573051405387683103439381623245311166633299716712117876236991028212528477683651750132581371807885413025887009595811374976382201859512964127276479554778252998683877934821533916360250986313059401709363358070197217977745351109803755383393544978146841278041852554632281819506381995952844293927843590089651450364780761712457446194042780964983342036858064511706484942735900021465036637079830223301873173444106541098365754343528358344199460666169475696124414926976529047146257861024481596479679584260141612162580092810133312245686762184434874545773039321148565821078783827608462802083342826201957244664314188273993226480439612775715836521976880875988614512290278281028736621877902320559848579585165324400900891982434610124762719638020030512408927664359305855292379334821155303177592913442331658012220343246458869492368824376365217378026884954206802638609270161175172822398089329206242012168419009376427763693395524859273060273821294750911397901756226674775974565019367829605099692619172976976507589201249090531687787208985801811778347785998631150374452215988710133096090666704011834884241401291546785644132420265701142071152633850077607844519942129299300396958764604296696769517176327136113741161435531977570819778035312201199324907642759734515330410319346379892920338851190958988524300105365053507950872010370911165366786698777076638277942409967238972445672717177043230864796541108814823096472274659382488058957611476585183896880062733176795294428102045585035509684829640451983042997797983655247301313601986793713081338053926431248237404554888951648734691036685780502971136751116681385284534842199636376643988543535514720896534699647997262443043641489939057622046062555233472389890673229322877765169855598931653923740665435849571415765658631667938493167848303266538719887698942473340982935410602961721633205444687337700531574020235558490578613079717179420276411893322021629081115617779622953794285941443760125144147030608040636102015202840334896245247978631708005271085105400721759019288222635548795424783230641184507245144856502690416129255124935735762151212716217200787689813880876752439002364915181655216329780526750652333209059792503377724085488933138576543310855882053125223334953237132242459534902204281292812974249426378588548342314930586378988032055041806359469273061912429540552511919491329910434841716322572566204038086385821109183132170222134233464919049360537476195234055803108502973139707975231998289167986701688980385508319686873957922311227987959667550337589711310529018587071967093711135564408241108827766500298287591833997733504255279530956882039807543263433801075005066716560256906529374180656009917016816986387384631575766719175367148724586756706923820358141822204039141769594570694591694029820263215539372877842763490431997359562570791379824863691014047074817747023791631702066213570422609077216389674060010687277224281796521143329350841821113826050318087746235523444440406662548818994978795606567778333057007767818453574883330390446045794841949889128988353352027004538316571418842749365755994626429552632389813492074216913757280320461400488834755656216829835219556536055049861790330466141911339121692436749670084685605292140119475096442864978935713740632886355284092167521252708835511153327212355029951957856054014939444501132277966709261143188691058061866268583118673748795855123445191589296448807609598484607557041002850694419666146053308011116790259217873962884442942564057742527762936933223518338699775401588105833518790961036949127858633079671519402244362512222007060870419163719941553601549926464015145897894921247621656528339155195493023611227451948766913695293361003220740029492082826017988382778292170906594466134042917089319957403856974908193299741208273221236941970076777295781740102171039835875448894316952470239047890823656286077691134704817089196124492644850501848985341379708985423720529806606562906196536293096251408924337324047261217981662053716383312199254162319103479148894936478787819151959330236824992396719008401955364389479653287477796337599366519402799534081271255708675789182218635151969514706984895099393218536621138249356127517200320432786289883983378681447984810071276356779757891693209932024978868653162158003368610321154260895495067416597738754319903751136461747914559572496680899910509772388156140764661590006487269282133166418340014961936701578114050237764022153950490805622183163989234726936968299089247666861245853528617979326572504274500696155306070827280985526307738676520286146581282697911781616933975161297678888426597010419681239177888062429334751633227338103849833948135037365821154199585226838178485210966005813715290644520055501028536251875106732870654657466040793092113862876739695098687813430634275453609939873130786775679515599971043926475582166851484350412921843889555722028234210652458969806781639127242336824039454238548276623103544809530322807753222256839344826301079314755937154663822082216246456652501920261141393347399949255917025858303510498396652802197331214284508697727765297867982222947881023715694322597826870442163708888309877774581451353630367193619853944619064316554724282699595289750157540957655509407890816775979393296856989006740682939480337294934993338480012921996317942786561215210768479079708600690910764743783806921569903046790144765497382416043517097589642298454461450112572631400160742629824446916025070712047898792176134539533242152767760468985206392806084416939157022747081477663460268055748971532651483925014501104018974686230905762447303646486898008477267046700437476450960033397028759595243485891508209737254011465070932967982017550384780869594934923436840283523241273200769719935711240922085449488813826923812803527334801090613647603246496796062027811319302549572120393253313767101591800392489252079969042461970003729489617151584409060461100513540730849796515573458686695268478309617576271604447408094964472149736021332937644321684251708624934194717912648546640455584664321981574371848600247419813528347763469302788219566470589591672271876088883355578796495022436301823843325048566978295367775265845953207272673663486146284145650342634753779074009874208250937115752034656529530038999293584623567572171549997981921990149867138968638162211126691916153122368700578456467510187556130521898296520429412908843001583130935453143378570639168069032538129901547092768300955772444046849558813713458953359597955882687958250714005137185406051254832832693571404506555114631707408122371278885047317136374912673379609828815450266180321549931490500545623939308555194575215092420617311912954484674726290215450492131820159279537329720688646749632647919959138659187850271487
slope 3.142857142857142857142857142857142857142857142857142857142857142857142857142857142857142857142857142857142857142857142857142857142857142857142857142857142857142857142857142857142857142857142857142857142857142857142857142857142857142857142857142857142857142857142857142857142857142857142857142857142857142857142857142857142857142857142857142857142857142857142857142857142857142857142857142857142857142857142857142857142857142857142857142857142857142857142857142857142857142857142857142857142857142857142857142857142857142857142857142857142857142857142857142857142857142857142857142857142857142857142857142857142857142857142857142857142857142857142857142857142857142857142857142857142857142857142857142857142857142857142857142857142857142857142857142857142857142857142857142857142857142857142857142857142857142857142857142857142857142857142857142857142857142857142857142857142857142857142857142857142857142857142857142857142857142857142857142857142857142857142857142857142857142857142857142857142857142857142857142857142857142857142857142857142857142857142857142857142857142857142857142857142857142857142857142857142857142857142857142857142857142857142857142857142857142857142857142857142857142857142857142857142857142857142857142857142857142857142857142857142857142857142857142857142857142857142857142857142857142857142857142857142857142857142857142857142857142857142857142857142857142857142857142857142857142857142857142857142857142857142857142857142857142857142857142857142857142857142857142857142857142857142857142857142857142857142857142857142857142857142857142857142857142857142857142857142857142857142857142857142857142857142857142857142857142857142857142857142857142857142857142857142857142857142857142857142857142857142857142857142857142857142857142857142857142857142857142857142857142857142857142857142857142857142857142857142857142857142857142857142857142857142857142857142857142857142857142857142857142857142857142857142857142857142857142857142857142857142857142857142857142857142857142857142857142857142857142857142857142857142857142857142857142857142857142857142857142857142857142857142857142857142857142857142857142857142857142857142857142857142857142857142857142857142857142857142857142857142857142857142857142857142857142857142857142857142857142857142857142857142857142857142857142857142857142857142857142857142857142857142857142857142857142857142857142857142857142857142857142857142857142857142857142857142857142857142857142857142857142857142857142857142857142857142857142857142857142857142857142857142857142857142857142857142857142857142857142857142857142857142857142857142857142857142857142857142857142857142857142857142857142857142857142857142857142857142857142857142857142857142857142857142857142857142857142857142857142857142857142857142857142857142857142857142857142857142857142857142857142857142857142857142857142857142857142857142857142857142857142857142857142857142857142857142857142857142857142857142857142857142857142857142857142857142857142857142857142857142857142857142857 1 3000 -395002291151650271582495376450095172079586708723173100537216032424416136131154190421989669544381314262904142707243065851918298711867154364430383723233981528805476620662969809807058072839518677026880484301109048349477586393024271510169487304981226020292094235936717723813501767328127650166589975875985148478232808469342928817429145626830292112533409075903583707403579533341769103628621269455076125013648608943444700493295062292770488258012601034549917560998475970327674244310697139420174190251089624502972969735731444168001987943808799548289871732742349875147549040266378551663602293595045867750602057862416845248631394218956594411509637307637245562548774542476863205628480710343614044079573503442253531370981688210432195136913996272051730385029192650582537076548772309151690851930259212315270962342126966177428935042845325673871714421435488163987831185056734496236992333757588922368190928282667610597354830234681067085023366840968500099961339151438887138342952918593180868229171446827663540320668049200483447171068288767777208311939283713239405451152416554654727669166398283530418238986809809823146107127661467628991283223525460524840344715968774763963961295822010205023767506415043097966759959253079186482948322509667223736935439602629859205159263307195354414760044399277399095865475981183863434299157097001668596065473588434943422260262343464712137707227724968382995784658128186609395760755191920825150146842978217629148149274725645867819071305467004222598588276581953902932848810348489236944600263123064658518961652125413062565659544048364213027989177772168678607818798667879439159682604856514298368841264595618286847938963094963160966461807545734549001174278808026464783541492197760796814298212292648140686310636789224071846414784471327460977886172972165451517591513015113812575498259927859116436045470781243898687656725695125705205277085632295322284125427454438835850089100651105311028525711436438127837626027384349643274734008105045623666084700254235568948704907555341101375893929688298963031225131785620921641956512020098291078708819651845350569741570874178794897149672119578139656963296667321283835141164798005703883203452410818077861712148478698694605704990266054782644658813823114182968191244845088081128803967770880822208830879557261135670964157926123209188107122895352599216602953802748919359131143993975388565300898914232851583275274655303083904455326492764285918684391785592755929492415105797107078723593426362733819494174509389322793985998461326832747970464374169769046797577741463960922168143110300227077285373735006742567639211544833290572802945680515645642704595824021071082391507546888058644312822716010025786862079979298291279190439538082824007455509852742108274476274556825183837885217501810770494585989016062660773909888181886491921966072764655049106692382578496593488802368291515818255770664807739096863634148174325112610341574095024331127025697919076655379028995563966737898804864793624472117001897038997491719762800942988072181114647532981231062124777678006379458835742320272
zero 0 1 3000 2404825557695772768621631879326454643124244909145967135706999090596765838677194029204436343760145254786892450444769865326938788049028412365949012688455332524230714323602601146641559413251838173780254759398849431603273379257463532524324426550939340991722884724461713970218789692538913562214263839257333735392628465340592792325908503379822010496628817558607258757526283230537733145142413070073300535813176103253323691602967384964204806909490632983052690121074404613711626025254902922183306480728314710184168405079944091145645317087032027180994560781999857373204665260253212114069680344305090177684667709789182659746369396336049404972833072134780030536375014857409599698511627793088466802413134266097897978658232226582208245474876447000588006724603541046480680741047817557893113894649129377001527791267358717445905751266065280683336052923706656070446728149795008510472509456111124510158927250699438334859718055893709330649382689692889902482504979886297467549647406753655581678360152152415148364700936520426970896141641424474720102070909642220806111998135591158864072746976034232580914618959349317807147966123052092766453854351184223506169152308508050493113916369570888472870866528276227760735628067795004540877839423852188600174022932732465542465743453297648164158133426503374544967262318690670303080836752030490928140031655103547235003426343796218485142939787370200064267161894828981909062240393784982536420185402272529775258126454256341456722608533023789715460938931559095401813325737117022432437119850450441951935081927524333566181875630801493278290225974958854459875796308351820178459800772397331393100176826395326585669891057903261499654262744790478862818892008455498571079394973443858057084806681561455463620476259437159670976073166402217283884833748629399016766394257117901622001145192425766631016438312189111805472012168601178088264233535082676166828423196761025185947905744505178512535837399258822795895792482821228331991484212907272086438545721567541913095074903291406023078652311211994550560080366366507538790703893756147665378768320137108220521505706596239028613979755754190681882117055154531894085177749134578884114923289717066756110280600789855416683680660587897798887099663008189186032649353575424417786840051174868281497747682161543052446673855074981171836020107867028653962715067326346662901486531048168278714035344709408661529404284844012487876971664464834576784335730991899102821464696508439518434398967336823563778394203615766008561308677021391418100283343220993906338460974654595213101794587945844609515762356469121694021863731931090519902440317699747256998464052506269119709533826738417534207468466482619587448340486128559606342348472486955467681455635167595477881228843761148901020093750727423380091571607061472742006305520561117264276274547268361065546713675230771899557420119791541228355599013871474680294890776921606942939531493497193601137363662574105887301047394676787018375281896050680675045782747729723458988116850582405994572937800655670002181344599276786930164985081835323
zero 0 1000000 40 31415918681916696297600539252789979000145664980
zero 3 5000 200 1571188998031441071412144522116328695994197496114213976887730110786778346493489340999871316635683385528751788505225578032094381840559933517141394603598530962821935941782398691388395647615233771180774592390
zero 200 1 50 21102916651055469195648936464263288233345748727932393
zero 200 77 50 51600915544803087814066628905260414364408932477010376
slope_zero 1 1 3000 1841183781340659302643629513644443322436127039096819264350467742924229209859065386189335417200937848411140823475134188372906791158049180861325520585433699808422971598621681266284045497307063145976554309581646296588250277538208536536707235246832006229434863036824943302728022627814072521550287779143098795471590166086127110992034137761535614240602750419273779566600218422784814291400357317994449880565561998694097368559441838280735294846028221794312017506048087362713328225868668197080783195287758120380576638620802713071119615740250518001806558361149156762801624728756185906795295352892004521499301141550876607041611205712336151211922107582484920860442001743931941351117304316024276326986503222744232407391054829644058506789784307468874521756999018685773107588671211839912517460303379375036254703594479718393936415852237480074507579846456116411855477707217530037527651554350770571134224799681327019191513107461134126152049982462083099495979079793352278008357438851834365924983517161055337701508922262022192552216673832591367375804517176884029570792017611912629801369627172010561746676770513676718634959041391228782307587964825557867474022784730845736113620456858556414993584824315800744146409960769825516633904693600672887884146052442971056158169927440010867258159530372148738861206444836517777104672208456754714144075149076607153764760846262291987180246138158536869203424626732156877003621240918117245428821525004935016501211847914605591143976327643894475689056191562517365990690183834972128453494073791247126030051193298346294548867396274226235592730005585161674013942137262119947974185331242604270732326648482533337532112801407471550918649979198979801547296517299770936132623907510977963900447843754647480760420498431823806188996889733025670326887024220598973271344187915828600856041891455103716056947567429327318583786510802657913767314445164485662585429388638575379589931954834837304248337353741519988748527741555261390203554972877748818360202989727606377395475491335215516307173604246025338160029734508628644963094231529382061538905389612643326161605504820271803365834774352443461539171550309053565388895880756479346171082629747655474399590787099176621831807095718825090406052081700045951500585897947098945608882131243887998397078170017031040527863358079468795672923695275653155005453968668792033635462701206564447535159107410725258445062525407625964532110834882604063289167198921684032869968313010268810816393149106025086149425665379933431045379194334584066490457729241902806119684098001342150483576280936988209445813185150789333277523026514648835256978737054472684552822122279119377077134478900220726804854076811345133759789188338325572420959301778477836901729135728161892243563473129571319583923613970914056074290661660624793681005548048992485447506077810882228382351060514341387604289248116813469548485069188900426979392290292798863418491730167388585714957656765088176339103366831331735830114134051132651151523298555890985093279859832968926858603458440494235002971822147671399997204503840221
slope_zero 2 1000000 40 31415934389872006501202626838241472602756551816
slope_zero 200 1 50 20474096027677123259381441127799191351275457597853765
slope_zero 200 77 50 51430331426027335762427992203815371729880880233849519
soft 0,1 0.3 3000 874050524824817379777311654062859375803004148905997851072688179589481372373588154343697880170141792311630277899895976556381510023852035825874240281345750638571967052279696036264186565044840713499625228039829147555192486432310902907594996348917921093188108746796503345738608378430718637243020516187675355566035840147754968863021729490042439183264482799054324914905581634527155239486483456526546441110535638655328945653220968234523976105674527782898499121874392194564003290896410909426485564967648059523686242231841852489392827021553502841812311408258694035942922584340165611086540967151283062842476365668412507051210410212518595197454325808701208139864644200392831940996650620603322666309973384179353155563731002999034784962850285159542575524682259291772746235219743963918743493765048213883062563936440144298715776552567627018744121208198450495509592612498362080468330832564156985808199911744112234679791496527386881610372721500673729423602574889692450451408355841494625025839416353157931985639317787331078902427632860659849241042849037970372308859719134762556020367465336173274998880138850995704009617602879883682388429377463873032084406827514568466305727081906007219760368507820763268240583178332832556379397560308441445480357511000499528803423739361360795847277670270959218064588219364449732478727517480200697525940829100202368774637007891723698380583247343161281747373166674916063674492716034491737454905924316996851317553575570524133119797590838052007459016821565321042937908140422107728712527546129965297121642106659527659923206371427718386262728991080390136456381681139654675949510169896792661002714267280557408258598582627775467341047320387306136774277045295851652287036651329816543012097609230473253340521819949538843307327632329831408323557982071503155655217670369330543424890328595083106022581920417746499531229563623176319355236253924329599072879300753290333911919795942277453905114093154310301552509303146271300468722125304511643663166604793409592349764098754425760573719238619907997301651016795447635559821234254944629811214264651673327985952342764699228966268758954367107863114868125042263585968245497181848609376449536106122161334219848970936910118600211854239409839603203391982215019262363634020079464440681130275062999767469241284012990704149440455877226692298120160731467384742196372619462664925782934913737517804415931932574543557176880422004390035523959010353432857893813097629246834044453810074198160173467281384889906411316737874638849101255374172821982370424026452249337792690864241159391609628744084046218398161655611831294500237811135269328073704940994205102872370371251927116941631314292185729228038354564904973975372738770980520356783946471787333295606956335505883159581758214055963356308145884847644211671759752218281532665880680700939760230769185201618995766597016194843327551021519213206357066537755437416565085652199511890867441790036057303816802508512773642538758855926257600096972286110822322673348248645525764229524363985452494246103078617805102323766412882016686665
soft 0,1000000 0.999 40 3537302719732099442210871839130763
soft 200,77 0.25 50 3080468004823592887592797717
rigid 1,1 1 3000 581865224281596379329345393689708600295189078797645889979029369316026403525988063032247668136758366303267024246269796059257925132343918002936328322432924404627766894765382634283877486063692165223950881861411777941990600871926330218924099275949030401704157092855073385910596273689263943128749715921954139315679142239813067007592271603838382930865460004060306911589795917702951051305745646865792110727195650405576178931622265688403227662150326950875863999668788169079730114983333555328640235431035314249425209812072490149835029161736489711782397451888410495597671916845263767698940305961827744396857114975306918036467053643710054679935347737982567794406582255511976266717485415683831583537300220101920576576960408445494325934407536466405274018448779415476798478545327355583887477628967829357108386650615849147085097176023489203219527796525312706247429823537230643785377894370639526415937395576981658088174729606361700135090090558825968828808323807517239040711445126990712378961629949663427196322160413757316572678891457992200528105508038756383139995765007287090008933903722739965272112366228822064918636499709760426131811573904413510680654972346442688030183330207268056777611271435366360737798401089754808392419044805153255555553534125215482582083653659797424386456107164787169838002066869865127053919462437499500711292952396615577781924406739401973774807206082084317237766087921142303156119253064536637132889282427376607425114561321750790780159545726880661193713761836302876928175368034317376705720625274406377402255134686083546563671783803220178579507799665183573270451736372217349250143334334745431583515546293892007583354859718069015992166913667393300347052366309049195945022318495674329111300801735657087780313101946272017687485385835261770047126112896000428230741463668093065991984778273149018919219546918910639319086110567194563137070005253737086425324725982046154951180384922501715348474008773463253789567875496842767652802979066396212852159350827927488715172956026184819687331062443856026024263083978439659769592658897459673647716424626130605615449115125267303577168206975904169443893610946093932487362457844253206916670600160250964853795601670801318472659855471692595022897099930433962246552461550212472523104341563955214704317400355959380023498357079789152635659642327915624003817759103615591543992891676625404963653474267368337239769806643896713022416107725497293760504320264463325408422319654221615110647448926490096753394084557786306266349014829138422649088730170643395081060093111831429006972139560067534739829171599808184556671079572941427528795564584207869711072703156369394160742733138112608679606723470323575732513230181316631806157042331113278304561890079492566759901210233951664970790013448598328025520871095832080569652898867433922500565416305502530988824376357962335416933119965841847559954470135956222572783765308481096380357284292271964446069154000963878554506844174737155901414655032018932467217554958403278384742713065986285214843280123247495334955446564169412549880058215297
rigid 2,1000000 1e-5 40 -1065841266492326395532149454416223918494
rigid 200,1 0.9 50 59533229741415858692967476774818847402107987429
