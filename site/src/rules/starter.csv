term,english,subject,roots,forms,avoid,note,example,verbs,adjectives
ملف,file,Files,ل ف ف,,فايل,A named piece of stored data.,تعذّر فتح الملف config.json للقراءة.,,
مجلد,"folder, directory",Files,ج ل د,,فولدر,A place that holds files.,لا توجد ملفات في المجلد src أو مجلداته الفرعية.,,
مسار,path,Files,س ي ر,,,Where a file is.,المسار الذي أدخلته أطول من 260 حرفًا.,,
امتداد,file extension,Files,م د د,,,The end of a file's name.,غيّر اسم الملف دون تغيير امتداده.,,
مستند,document,Files,س ن د,,,A file that people write and read.,هل تريد حفظ مستنداتك قبل الخروج؟,,
نسخة,copy,Files,ن س خ,نُسَخ,كوبي,One duplicate of something.,نسختك أقدم من النسخة التي على الخادم.,,
نسخ,copying,Files,ن س خ,,,The act of making a copy.,توقف النسخ لأن القرص ممتلئ.,نسخ، ينسخ,منسوخ
نسخة احتياطية,backup,Files,ن س خ، ح و ط,نسخ احتياطية، نسخ احتياطي,باك أب,A copy kept in case of loss.,نسختك الاحتياطية تالفة ولا يمكن استعادتها.,,
حفظ,saving,Files,ح ف ظ,,,Writing changes to storage.,أُغلق الملف قبل حفظه.,حفظ، يحفظ,محفوظ
حذف,deletion,Files,ح ذ ف,,ديليت,Removing something for good.,الملف قيد الاستخدام ولا يمكن حذفه.,حذف، يحذف,محذوف
فتح,opening,Files,ف ت ح,,,Getting a file ready for use.,اختر تطبيقًا لفتح ملفات PDF.,فتح، يفتح,مفتوح
قراءة,reading,Files,ق ر ء,,,Getting data out of storage.,الملف موجود لكن تعذّرت قراءته.,قرأ، قُرئ، يقرأ,مقروء
كتابة,writing,Files,ك ت ب,,,Putting data into storage.,القرص محمي ضد الكتابة.,كتب، يكتب,مكتوب
ضغط,compression,Files,ض غ ط,,,Making data take less room.,تعذّر فك ضغط الملف logs.zip.,,مضغوط
تخزين,storage,Files,خ ز ن,,,Where data is kept.,مساحة التخزين على وشك النفاد.,خزّن، يخزّن,مخزّن
قرص,disk,Files,ق ر ص,أقراص,هارد,A drive that stores files.,لا توجد مساحة كافية على القرص.,,
خادم,server,Network,خ د م,خوادم,سيرفر، مخدم، ملقم,A machine or program that answers requests.,تعذّر الاتصال بالخادم api.example.com على المنفذ 443.,,
خدمة,service,Network,خ د م,,سيرفيس,A program that runs for others to call.,الخدمة غير متاحة حاليًا (HTTP 503).,,
عميل,client,Network,ع م ل,عملاء,كلاينت,The side that sends requests.,أغلق العميل الاتصال قبل وصول الاستجابة.,,
اتصال,connection,Network,و ص ل,,كونكشن,An open line between two programs.,تحقّق من اتصالك بالإنترنت.,اتصل، يتصل,متصل
شبكة,network,Network,ش ب ك,,نتورك,Machines that can reach each other.,الجهاز غير متصل بشبكة Wi-Fi.,,
منفذ,port,Network,ن ف ذ,منافذ,بورت,The number that a service listens on.,المنفذ 8080 مشغول بعملية أخرى.,,
طلب,request,Network,ط ل ب,,ريكوست,What a client asks of a server.,رُفض طلبك لكثرة الطلبات.,طلب، يطلب,
استجابة,response,Network,ج و ب,,ريسبونس,What a server sends back.,وصلت استجابتان للطلب نفسه.,استجاب، يستجيب، يستجب,مستجيب
عنوان,address,Network,ع ن و ن,عناوين,,Where something is on a network.,عنوان IP الذي أدخلته غير صالح.,,
رابط,link,Network,ر ب ط,روابط,لينك,An address that can be followed.,انتهت صلاحية الرابط.,,
تنزيل,download,Network,ن ز ل,,داونلود,Copying from a server. For the other way use رفع instead.,توقف التنزيل عند 80%.,نزّل، ينزّل,
رفع,upload,Network,ر ف ع,,أبلود,Copying to a server.,الملف أكبر من أن يُسمح برفعه.,رفع، يرفع,مرفوع
تحميل,loading,Network,ح م ل,,لودينج,Bringing into memory. It doesn't mean تنزيل or رفع here.,أعد تحميل الصفحة وحاول مرة أخرى.,حمّل، يحمّل,محمّل
مهلة,timeout,Network,م ه ل,,تايم أوت,How long to wait before giving up.,أُلغي الطلب بعد انتهاء مهلته.,,
مضيف,host,Network,ض ي ف,,هوست,A machine that has an address.,لم يُعثر على المضيف db.local.,,
وكيل,proxy,Network,و ك ل,وكلاء,بروكسي,A server that passes requests on.,رفض الوكيل الاتصال.,,
رسالة,message,Network,ر س ل,رسائل,مسج,One piece of communication.,لم تصل رسالتك إلى المستلم.,,
إرسال,sending,Network,ر س ل,,,Passing data to someone else.,حُفظت الرسالة وتعذّر إرسالها.,أرسل، يرسل,
متصفح,browser,Network,ص ف ح,,براوزر,A program that shows web pages.,متصفحك لا يدعم WebGL.,,
صفحة,page,Network,ص ف ح,,,One document on the web.,الصفحة غير موجودة (404).,,
جدار حماية,firewall,Network,ج د ر، ح م ي,جدران حماية,فايروول,A filter on network traffic.,حظر جدار الحماية هذا المنفذ.,,
مزامنة,synchronization,Network,ز م ن,,,Keeping copies the same.,هناك 3 ملفات لم تتم مزامنتها.,زامن، يزامن,
مستخدم,user,Security,خ د م,,يوزر,Someone who uses a system.,هذه الصفحة للمستخدمين المسجّلين فقط.,,
اسم مستخدم,username,Security,س م و، خ د م,أسماء مستخدمين,يوزرنيم,The name that someone signs in with.,اسم المستخدم admin محجوز.,,
كلمة مرور,password,Security,ك ل م، م ر ر,كلمات مرور,باسورد، كلمة سر,A secret that proves who you are.,انتهت صلاحية كلمة مرورك.,,
حساب,account,Security,ح س ب,,أكاونت,A user's identity and data.,أُوقف حسابك مؤقتًا.,,
صلاحية,permission,Security,ص ل ح,,برمشن,The right to do something.,لا تسمح صلاحياتك بتعديل هذا الملف.,,
صلاحية,validity,Security,ص ل ح,,,The time for which something can be used.,جدّد الشهادة قبل انتهاء صلاحيتها.,,
وصول,access,Security,و ص ل,,أكسس,Being able to reach something.,الوصول إلى المجلد مرفوض.,,
مصادقة,authentication,Security,ص د ق,,,Proving who you are.,فشلت المصادقة عبر SSH.,صادق، يصادق,
تشفير,encryption,Security,ش ف ر,,,Making data unreadable without a key.,تُحفظ البيانات بعد تشفيرها.,شفّر، يشفّر,مشفّر
شهادة,certificate,Security,ش ه د,,,A signed statement of identity.,الخادم يعمل لكن شهادته غير موثوقة.,,
مفتاح,key,Security,ف ت ح,مفاتيح,,A secret that locks or unlocks data.,أضف مفتاحك العام إلى GitHub.,,
جلسة,session,Security,ج ل س,,سيشن,The time between signing in and out.,انتهت جلستك بسبب عدم النشاط.,,
رمز,token,Security,ر م ز,رموز,توكن,A string that stands for a right.,أرسل الرمز في الترويسة Authorization.,,
تسجيل دخول,"sign-in, login",Security,س ج ل، د خ ل,,لوجين,Starting a session.,يلزم تسجيل الدخول للمتابعة.,سجّل دخول، يسجّل دخول,
مسؤول,administrator,Security,س ء ل,,أدمن,A user who manages the system.,اتصل بمسئول النظام.,,
توقيع,signature,Security,و ق ع,تواقيع,,Proof of who made something.,رُفضت الحزمة لأن توقيعها غير صالح.,,
بيانات,data,Data,ب ي ن,,داتا,What a program stores and works on.,لن نشارك بياناتك مع أحد.,,
قاعدة بيانات,database,Data,ق ع د، ب ي ن,قواعد بيانات,داتابيز,An organized store of data.,تعذّر الاتصال بقاعدة البيانات PostgreSQL.,,
جدول,table,Data,ج د و ل,جداول,,Rows and columns of data.,الجدول users غير موجود.,,
سجل,"record, log",Data,س ج ل,,,One stored row or a history of events.,راجع السجلات لمعرفة السبب.,,
استعلام,query,Data,ع ل م,,كويري,A question put to a database.,استغرق استعلامك أكثر من 30 ثانية.,استعلم، يستعلم,
فهرس,index,Data,ف ه ر س,فهارس,إندكس,A position or an aid to fast lookup.,الفهرس خارج حدود المصفوفة.,,
حقل,field,Data,ح ق ل,حقول,,One named part of a record or a form.,الحقلان name وemail مطلوبان.,,
قيمة,value,Data,ق و م,قيم,,What a field or a variable holds.,المتغير PORT معرّف لكن قيمته فارغة.,,
قائمة,"list, menu",Data,ق و م,قوائم,ليستة,Items in order.,أُضيف العنصر إلى قائمتك.,,
معاملة,transaction,Data,ع م ل,,,Changes that happen together or not at all.,تم التراجع عن المعاملة.,,
معرّف,identifier,Data,ع ر ف,,,A name or number that picks out one thing.,لا يوجد مستخدم بالمعرّف 42.,,
بحث,search,Data,ب ح ث,,سيرش,Looking for something.,لا توجد نتائج لبحثك.,بحث، يبحث,
محتوى,content,Data,ح و ي,,,What is inside something.,الصفحة موجودة لكن محتواها محجوب.,,
ذاكرة تخزين مؤقت,cache,Data,ذ ك ر، خ ز ن، و ق ت,ذاكرة مؤقتة,كاش,A fast copy of data that was used lately.,امسح ذاكرة التخزين المؤقت وأعد المحاولة.,,
ترميز,encoding,Data,ر م ز,,,How text is turned into bytes.,احفظ الملف بترميز UTF-8.,,مرمّز
استعادة,restore,Data,ع و د,,,Bringing back from a backup.,الملفات المحذوفة لا يمكن استعادتها.,استعاد، استُعيد، يستعيد، يُستعاد,مستعاد
استيراد,import,Data,و ر د,,,Bringing data or code in.,فشل استيراد الوحدة numpy.,استورد، يستورد,مستورد
تصدير,export,Data,ص د ر,,,Writing data out for another program.,اختر البيانات التي تريد تصديرها.,صدّر,
برمجة,programming,Code,ب ر م ج,,,Writing programs.,اختر لغة البرمجة.,برمج، يبرمج,
مبرمج,programmer,Code,ب ر م ج,,,Someone who writes programs.,هذا الخيار للمبرمجين فقط.,,
مكتبة,library,Code,ك ت ب,,لايبراري,Code for other programs to call.,لم يُعثر على المكتبة libssl.so.,,
حزمة,package,Code,ح ز م,حزم,باكدج,Code that is installed as a unit.,الحزمتان react وreact-dom غير متوافقتين.,,
دالة,function,Code,د ل ل,دوال,فانكشن,Code that can be called by name.,الدالة main غير معرّفة.,,
متغير,variable,Code,غ ي ر,,,A name for a value that can change.,استُخدم المتغير x قبل تعريفه.,,
ثابت,constant,Code,ث ب ت,ثوابت,,A name for a value that can't change.,لا يمكن إسناد قيمة إلى الثابت MAX.,,
معامل,parameter,Code,ع م ل,,باراميتر,A value that a function takes.,تتوقع الدالة معاملين.,,
كائن,object,Code,ك و ن,,أوبجكت,Data together with its methods.,الكائن null لا يملك الخاصية length.,,
مصفوفة,array,Code,ص ف ف,,أراي,Values at numbered positions.,المصفوفتان مختلفتان في الطول.,,
واجهة,interface,Code,و ج ه,,إنترفيس,What one part offers to another.,الصنف لا يطبّق الواجهة Comparable.,,
واجهة برمجة تطبيقات,API,Code,و ج ه، ب ر م ج، ط ب ق,واجهة برمجية,,The calls that a program offers to others.,تجاوزت حد الطلبات المسموح به للـAPI.,,
مترجم,compiler,Code,ت ر ج م,,كومبايلر,A program that translates source code.,لم يُعثر على المترجم gcc.,,
لغة,language,Code,ل غ و,,,A human or a programming language.,لا توجد ترجمة للغة المختارة.,,
شفرة,code,Code,ش ف ر,,كود,The text of a program.,هناك خطأ في شفرتك عند السطر 12.,,
مصدر,source,Code,ص د ر,مصادر,سورس,Where code or data comes from.,لا تثبّت حزمة لا تعرف مصدرها.,,
إصدار,"version, release",Code,ص د ر,,فيرجن,One numbered state of a program.,يلزم الإصدار 22 من Node.js أو أحدث.,,
مستودع,repository,Code,و د ع,,ريبو,A project with its history.,ادفع التغييرات إلى مستودعك على GitLab.,,
إيداع,commit,Code,و د ع,,كوميت,One recorded change.,لا توجد تغييرات لإيداعها.,أودع، يودع,
فرع,branch,Code,ف ر ع,فروع,برانش,A separate line of work.,فرعك متأخر عن origin/main.,,
دمج,merge,Code,د م ج,,ميرج,Joining two branches.,الفرعان متعارضان ولا يمكن دمجهما.,دمج، يدمج,مدموج
اختبار,test,Code,خ ب ر,,تيست,Code that checks other code.,فشل اختباران من 40.,اختبر، يختبر,
تعريف,definition,Code,ع ر ف,,,Where a name gets its meaning.,استُدعيت الدالة قبل تعريفها.,,
تنفيذ,execution,Code,ن ف ذ,,,Carrying out a command or a program.,الأمر صحيح لكن تعذّر تنفيذه.,نفّذ، ينفّذ,
نظام,system,System,ن ظ م,أنظمة، نظم,سيستم,Parts that work as a whole.,نظامك لا يستوفي المتطلبات.,,
نظام تشغيل,operating system,System,ن ظ م، ش غ ل,أنظمة تشغيل,,The software that runs the machine.,نظام التشغيل Windows 7 لم يعد مدعومًا.,,
تشغيل,running,System,ش غ ل,,,Starting a program or a machine.,أغلق التطبيق ثم أعد تشغيله.,شغّل، يشغّل,
عملية,"process, operation",System,ع م ل,,بروسيس,A running program or one piece of work.,انتهت العملية بالرمز 137.,,
ذاكرة,memory,System,ذ ك ر,,ميموري,Where running programs keep data.,توقف التطبيق لنفاد ذاكرته.,,
معالج,processor,System,ع ل ج,,بروسيسور,The chip that runs instructions.,معالجك لا يدعم AVX2.,,
جهاز,device,System,ج ه ز,أجهزة,ديفايس,A piece of hardware.,سجّل الخروج من أجهزتك الأخرى.,,
حاسوب,computer,System,ح س ب,حواسيب,كمبيوتر,A machine that runs programs.,أعد تشغيل حاسوبك لإكمال التثبيت.,,
تطبيق,application,System,ط ب ق,,أبلكيشن,A program for people to use.,توقف التطبيق بشكل غير متوقع.,,
تثبيت,installation,System,ث ب ت,,تسطيب، تنصيب,Putting a program on a machine.,الحزمة غير موجودة. شغّل npm install لتثبيتها.,ثبّت، يثبّت,مثبّت
تحديث,update,System,ح د ث,,أبديت,A newer version or the move to it.,هناك تحديثات تنتظر التثبيت.,,محدّث
حدث,event,System,ح د ث,أحداث,إيفنت,Something that a program reacts to.,لا يوجد معالج للحدث click.,,
إعداد,setting,System,ع د د,,,A choice that changes how a program works.,تعذّر حفظ اعداداتك.,,
أمر,command,System,ء م ر,أوامر,كوماند,An instruction typed at a prompt.,الأمر git غير موجود.,,
إنشاء,creation,System,ن ش ء,,,Making something new.,المجلد غير موجود وتعذّر إنشاؤه.,أنشأ، أُنشئ، ينشئ، يُنشأ,
إلغاء,cancellation,System,ل غ و,,كنسلة,Stopping something before it ends.,بدأت العملية ولا يمكن إلغاؤها.,ألغى، يلغي، يلغِ,ملغى
إضافة,plugin,System,ض ي ف,,بلجن,Code that extends a program.,عطّل الإضافات ثم حاول مرة أخرى.,,
نافذة,window,System,ن ف ذ,نوافذ,,A program's area on the screen.,يمكنك إغلاق هذه النافذة الآن.,,
استخدام,usage,System,خ د م,,,How or how much something is used.,الاسم محجوز ولا يمكن استخدامه.,استخدم، يستخدم,
خطأ,error,Errors,خ ط ء,أخطاء,إيرور,Something that went wrong.,حدث خطأ غير متوقع.,,خاطئ
تحذير,warning,Errors,ح ذ ر,,,Something that may go wrong.,اكتمل البناء بتحذيرين.,حذّر، يحذّر,
استثناء,exception,Errors,ث ن ي,,إكسبشن,An error that interrupts a program.,أطلقت الدالة استثناءً من النوع TypeError.,,
فشل,failure,Errors,ف ش ل,,,Not finishing as intended.,أُعيدت المهمة بعد فشلها.,فشل، يفشل,فاشل
تعذّر,could not,Errors,ع ذ ر,يتعذر، تعذرت,,The usual way to begin an error message.,تعذّر العثور على الملف.,تعذّر، يتعذّر,متعذّر
غير صالح,invalid,Errors,ص ل ح,غير صالحة,,Not in the form that was expected.,صيغة JSON غير صالحة.,,
إصلاح,fix,Errors,ص ل ح,,فيكس,Putting a fault right.,وُجدت 3 أخطاء يمكن إصلاحها تلقائيًا.,أصلح، يصلح,
تعارض,conflict,Errors,ع ر ض,,كونفليكت,Two changes that can't both be kept.,حلّ التعارضات قبل الدمج.,تعارض، يتعارض,متعارض
تالف,corrupt,Errors,ت ل ف,تالفة,,Damaged so that it can't be read.,احذف الملف التالف وأعد تنزيله.,تلف، يتلف,تالف
مرفوض,denied,Errors,ر ف ض,مرفوضة,,Not allowed.,الإذن مرفوض (EACCES).,رفض، يرفض,مرفوض
مفقود,missing,Errors,ف ق د,مفقودة,,Expected but not there.,أضف الحقل المفقود id.,,مفقود
إعادة محاولة,retry,Errors,ع و د، ح و ل,,,Trying again.,ستتم إعادة المحاولة بعد 5 ثوانٍ.,أعاد محاولة، أعد محاولة، أُعيد محاولة، يعيد محاولة,
