{
  "deps/extra/data_table/data_table.Say.table_search: Search": "بحث",
  "deps/extra/data_table/data_table.Say.table_filter: Filter by {column}": "تصفية حسب {column}",
  "deps/extra/data_table/data_table.Say.table_filter_in_use: Filter by {column} ({count, number})": "تصفية حسب {column} ({count, number})",
  "deps/extra/data_table/data_table.Say.table_yes: Yes": "نعم",
  "deps/extra/data_table/data_table.Say.table_no: No": "لا",
  "deps/extra/data_table/data_table.Say.table_number: {n, number}": "{n, number}",
  "deps/extra/data_table/data_table.Say.table_reset: Reset": "إعادة الضبط",
  "deps/extra/data_table/data_table.Say.table_columns: Columns": "الأعمدة",
  "deps/extra/data_table/data_table.Say.table_resize: Resize {column}": "تغيير عرض {column}",
  "deps/extra/data_table/data_table.Say.table_sort: Sort by": "الترتيب حسب",
  "deps/extra/data_table/data_table.Say.table_unsorted: Default order": "الترتيب الأصلي",
  "deps/extra/data_table/data_table.Say.table_ascending: {column}, ascending": "{column}، تصاعديًا",
  "deps/extra/data_table/data_table.Say.table_descending: {column}, descending": "{column}، تنازليًا",
  "deps/extra/data_table/data_table.Say.table_sort_rank: {column}, sort {rank, number}": "{column}، الترتيب {rank, number}",
  "deps/extra/data_table/data_table.Say.table_blank: (blank)": "(فارغ)",
  "deps/extra/data_table/data_table.Say.table_loading: Loading…": "جارٍ التحميل…",
  "deps/extra/data_table/data_table.Say.table_no_rows: Nothing here yet": "لا شيء هنا بعد",
  "deps/extra/data_table/data_table.Say.table_no_matches: No results": "لا نتائج",
  "deps/extra/data_table/data_table.Say.table_no_matches_hint: Try other words, or fewer filters.": "جرّب كلمات أخرى، أو خفّف التصفية.",
  "deps/extra/data_table/data_table.Say.table_clear_filters: Clear filters": "إلغاء التصفية",
  "deps/extra/data_table/data_table.Say.table_select_row: Select {row}": "تحديد {row}",
  "deps/extra/data_table/data_table.Say.table_select_page: Select all rows shown": "تحديد كل الصفوف الظاهرة",
  "deps/extra/data_table/data_table.Say.table_select_all: Select all {total, number}": "تحديد الكل ({total, number})",
  "deps/extra/data_table/data_table.Say.table_selected: {count, number} of {total, number} selected": "المحدَّد: {count, number} من {total, number}",
  "deps/extra/data_table/data_table.Say.table_clear_selection: Clear selection": "إلغاء التحديد",
  "deps/extra/data_table/data_table.Say.table_showing: {first, number}–{last, number} of {total, number}": "{first, number}–{last, number} من {total, number}",
  "deps/extra/data_table/data_table.Say.table_page_size: Rows per page": "صفوف الصفحة",
  "deps/extra/data_table/pagination.Say.pagination_pages: Pages": "الصفحات",
  "deps/extra/data_table/pagination.Say.pagination_page: Page {page, number}": "الصفحة {page, number}",
  "deps/extra/data_table/pagination.Say.pagination_number: {page, number}": "{page, number}",
  "deps/extra/data_table/pagination.Say.pagination_previous: Previous page": "الصفحة السابقة",
  "deps/extra/data_table/pagination.Say.pagination_next: Next page": "الصفحة التالية",
  "deps/extra/sortable/sortable.Say.sortable_handle: Move {row}": "نقل {row}",
  "deps/extra/sortable/sortable.Say.sortable_lifted: Picked up {row}, {at} of {count} in {list}. The arrow keys move it, Space drops it, and Escape cancels.": "رُفعت {row}، وهي {at} من {count} في {list}. الأسهم تنقلها، والمسافة تضعها، ومفتاح Escape يلغي.",
  "deps/extra/sortable/sortable.Say.sortable_moved: {row} is {at} of {count} in {list}.": "{row} في الموضع {at} من {count} في {list}.",
  "deps/extra/sortable/sortable.Say.sortable_dropped: Dropped {row}, {at} of {count} in {list}.": "وُضعت {row} في الموضع {at} من {count} في {list}.",
  "deps/extra/sortable/sortable.Say.sortable_canceled: Canceled. {row} is back at {at} of {count} in {list}.": "أُلغي النقل. عادت {row} إلى الموضع {at} من {count} في {list}.",
  "deps/extra/sortable/sortable.Say.sortable_gone: {row} is no longer in {list}.": "لم تعد {row} في {list}.",
  "deps/extra/zoomable/buttons.Say.zoom_in: Zoom in": "تكبير",
  "deps/extra/zoomable/buttons.Say.zoom_out: Zoom out": "تصغير",
  "deps/extra/zoomable/buttons.Say.zoom_fit: Show all": "عرض الكل",
  "site/src/account_screen.Say.your_account: Your account": "حسابك",
  "site/src/account_screen.Say.back: Back": "رجوع",
  "site/src/account_screen.Say.people: People": "الأعضاء",
  "site/src/account_screen.Say.current: Current password": "كلمة المرور الحالية",
  "site/src/account_screen.Say.new_password: New password": "كلمة المرور الجديدة",
  "site/src/account_screen.Say.change: Change password": "تغيير كلمة المرور",
  "site/src/word_forms.Say.change: Edit a word": "تعديل كلمة",
  "site/src/words_screen.Say.change: Edit": "تعديل",
  "site/src/account_screen.Say.changed: Your password has been changed.": "تغيّرت كلمة مرورك.",
  "site/src/app.Say.go_home: Go to your puzzles": "إلى شبكاتك",
  "site/src/badges.Say.drafting: Draft": "مسودة",
  "site/src/badges.Say.testing: In testing": "قيد التجربة",
  "site/src/home_screen.Say.testing: You're testing": "شبكات تجرّبها",
  "site/src/badges.Say.closed: Testing closed": "انتهت التجربة",
  "site/src/invitation_screen.Say.closed: The compiler has closed testing.": "أغلق المُعِدّ باب التجربة.",
  "site/src/badges.Say.waiting: Waiting to be let in": "بانتظار القبول",
  "site/src/home_screen.Say.waiting: {count} waiting": "بالانتظار: {count}",
  "site/src/invitation_screen.Say.waiting: You've asked. This page will change when the compiler lets you in.": "وصل طلبك. ستتغيّر هذه الصفحة حين يقبلك المُعِدّ.",
  "site/src/badges.Say.solving: Solving": "قيد الحل",
  "site/src/badges.Say.finished: Report final": "التقرير نهائي",
  "site/src/clue_list.Say.question: {answered, plural, =0 {Which did you get first?} other {Which did you get next?}}": "{answered, plural, =0 {أي كلمة حللتها أولًا؟} other {أي كلمة حللتها بعد ذلك؟}}",
  "site/src/clue_list.Say.how: Type each answer as you wrote it in the grid. Skip any that you never got.": "اكتب كل جواب كما كتبته في الشبكة، واترك ما لم تحلّه.",
  "site/src/grid_form.Say.how: Type or paste it a row to a line, with # for each square that has no letter. The answers and their crossings are found for you.": "اكتبها أو الصقها، كل صف في سطر، مع # مكان كل خانة لا حرف فيها. تُستخرج الأجوبة وتقاطعاتها تلقائيًا.",
  "site/src/testers_screen.Say.how: Send this link with the printed puzzle. Whoever opens it can ask to test, and sees no clues until you let them in.": "أرسل هذا الرابط مع الشبكة المطبوعة. يستطيع من يفتحه أن يطلب التجربة، ولا يرى التعريفات قبل أن تقبله.",
  "site/src/clue_list.Say.find: Find a clue": "ابحث عن تعريف",
  "site/src/clue_list.Say.no_match: None of the clues that are left has those words.": "ليس في التعريفات الباقية ما يطابق بحثك.",
  "site/src/clue_list.Say.all_done: You've answered every clue.": "أجبت عن كل التعريفات.",
  "site/src/clue_list.Say.letters: {count, plural, one {# letter} other {# letters}}": "{count, plural, zero {# حرف} one {حرف واحد} two {حرفان} few {# أحرف} many {# حرفًا} other {# حرف}}",
  "site/src/result_table.Say.letters: Average letters": "متوسط الحروف",
  "site/src/clue_list.Say.answer_to: Answer to {clue}": "جواب {clue}",
  "site/src/clue_list.Say.add: Add the answer to {clue}": "إضافة جواب {clue}",
  "site/src/word_forms.Say.add: Add the word": "أضف الكلمة",
  "site/src/crossing_picker.Say.label: Words that cross {answer}": "الكلمات التي تتقاطع مع {answer}",
  "site/src/grid_form.Say.label: The grid": "الشبكة",
  "site/src/crossing_picker.Say.no_options: No such word shares a letter with this one.": "لا كلمة كهذه تشاركها حرفًا.",
  "site/src/example_screen.Say.title: An example": "مثال",
  "site/src/puzzle_actions.Say.title: Title": "العنوان",
  "site/src/example_screen.Say.about: A small puzzle, and five made-up testers.": "شبكة صغيرة وخمسة مجرّبين من نسج الخيال.",
  "site/src/welcome.Say.about: Your testers solve it on paper, and report their answers in the order that they got them. You see which words came from the clue alone, which needed crossing letters, and where people got stuck.": "يحلّها مجرّبوك على الورق، ثم يسجّلون أجوبتهم بترتيب وصولهم إليها. فترى أي الكلمات كفاها تعريفها، وأيها احتاج إلى حروف التقاطع، وأين تعثّروا.",
  "site/src/example_screen.Say.try_it: Try it with your own": "جرّبه على شبكتك",
  "site/src/grid_form.Say.heading: Start from the filled grid": "ابدأ من الشبكة المحلولة",
  "site/src/result_table.Say.heading: Word by word, for all testers": "كلمةً كلمة، لكل المجرّبين",
  "site/src/verdicts.Say.heading: {verdict, select, opener {Openers} needed_help {Needed help} other {Dead ends}}": "{verdict, select, opener {مفاتيح} needed_help {احتاجت إلى مساعدة} other {طرق مسدودة}}",
  "site/src/grid_form.Say.otherwise: Or add the words one at a time, below.": "أو أضف الكلمات واحدةً واحدة في الأسفل.",
  "site/src/grid_form.Say.read: Find the words": "استخرج الكلمات",
  "site/src/home_screen.Say.your_puzzles: Your puzzles": "شبكاتك",
  "site/src/home_screen.Say.compiling: You're compiling": "شبكات تُعدّها",
  "site/src/home_screen.Say.new_title: Title of a new puzzle": "عنوان شبكة جديدة",
  "site/src/home_screen.Say.create: Start a draft": "ابدأ مسودة",
  "site/src/sign_in.Say.create: Create an account": "إنشاء حساب",
  "site/src/home_screen.Say.no_drafts: Start a draft, list its answers and crossings, and invite people to solve it on paper.": "ابدأ مسودة، وأدخل أجوبتها وتقاطعاتها، وادعُ من يحلّها على الورق.",
  "site/src/home_screen.Say.no_tests: To test someone's puzzle, open the link that they sent you.": "لتجرّب شبكة غيرك، افتح الرابط الذي أرسله إليك.",
  "site/src/home_screen.Say.compiled_by: Compiled by {name}": "إعداد {name}",
  "site/src/home_screen.Say.reports: Final reports: {finished} of {testers}": "التقارير النهائية: {finished} من {testers}",
  "site/src/invitation_screen.Say.invited: {name} is looking for people to test this arrowword.": "دعوة من {name} إلى تجربة هذه الكلمات السهمية.",
  "site/src/people_screen.Say.invited: , invited": "، مدعوّ",
  "site/src/invitation_screen.Say.solve: Solve it on paper, and number your answers as you get them.": "حُلّها على الورق، ورقّم أجوبتك كلما وصلت إلى واحد منها.",
  "site/src/invitation_screen.Say.report: Report them here in that order. Leave out any that you never got.": "سجّلها هنا بالترتيب نفسه، واترك ما لم تحلّه.",
  "site/src/puzzle_layout.Say.report: Your report": "تقريرك",
  "site/src/invitation_screen.Say.compare: Make your report final, and then see how everyone else got on.": "اعتمد تقريرك، ثم اطّلع على نتائج الآخرين.",
  "site/src/invitation_screen.Say.volunteer: Ask to test it": "اطلب تجربتها",
  "site/src/invitation_screen.Say.shared: The compiler will see your name and email address.": "سيرى المُعِدّ اسمك وبريدك الإلكتروني.",
  "site/src/invitation_screen.Say.open: Open the puzzle": "افتح الشبكة",
  "site/src/layout.Say.app_name: Where Solvers Broke Through": "من أين انفتحت الشبكة",
  "site/src/layout.Say.sign_in_again: Sign in again": "سجّل الدخول من جديد",
  "site/src/layout.Say.sign_out: Sign out": "خروج",
  "site/src/network.Say.network: The network of words": "خريطة الكلمات",
  "site/src/network.Say.not_reached: Not reached yet": "لم يأتِ دورها بعد",
  "site/src/network.Say.helped: {giver} helped with {taker}": "{giver} ساعدت في حل {taker}",
  "site/src/word_detail.Say.helped: Solved {step, selectordinal, one {#st} two {#nd} few {#rd} other {#th}}, with {had} of {length} letters.": "الجواب رقم {step}، وكان ظاهرًا من حروفه {had} من {length}.",
  "site/src/network.Say.mutual: {giver} and {taker} helped each other equally": "{giver} و{taker} تبادلتا المساعدة بالتساوي",
  "site/src/network.Say.no_help: No help between {giver} and {taker}": "لا مساعدة بين {giver} و{taker}",
  "site/src/network.Say.to_rewrite: {word}, with a clue to rewrite": "{word}، وتعريفها يحتاج إلى إعادة صياغة",
  "site/src/people_screen.Say.invite_someone: Invite someone": "دعوة شخص",
  "site/src/people_screen.Say.their_name: Their name": "الاسم",
  "site/src/people_screen.Say.their_email: Their email": "البريد الإلكتروني",
  "site/src/people_screen.Say.their_role: Their role": "الدور",
  "site/src/people_screen.Say.warning: An admin can demote or disable any other admin, including you.": "يستطيع كل مدير أن يخفض رتبة أي مدير آخر أو يعطّل حسابه، وأنت منهم.",
  "site/src/people_screen.Say.invite: Invite": "أرسل الدعوة",
  "site/src/testers_screen.Say.invite: Invite testers": "ادعُ مجرّبين",
  "site/src/people_screen.Say.enable: Enable": "تفعيل",
  "site/src/people_screen.Say.disable: Disable": "تعطيل",
  "site/src/people_screen.Say.delete: Delete": "حذف",
  "site/src/people_screen.Say.role: {role, select, admin {admin} staff {staff} other {member}}": "{role, select, admin {مدير} staff {مشرف} other {عضو}}",
  "site/src/people_screen.Say.make: Make {role}": "تحويل إلى {role}",
  "site/src/people_screen.Say.make_named: Make {email} {role}": "تحويل {email} إلى {role}",
  "site/src/puzzle_actions.Say.start: Start testing": "ابدأ التجربة",
  "site/src/puzzle_actions.Say.start_question: Start testing this draft?": "هل تبدأ تجربة هذه المسودة؟",
  "site/src/puzzle_actions.Say.start_detail: Every tester has to get the same puzzle, so you won't be able to change its words, clues or crossings.": "يجب أن يحلّ المجرّبون كلهم الشبكة نفسها، فلن تستطيع بعد ذلك تغيير كلماتها أو تعريفاتها أو تقاطعاتها.",
  "site/src/puzzle_actions.Say.start_accept: Lock it and start": "ثبّتها وابدأ",
  "site/src/puzzle_actions.Say.more: More": "المزيد",
  "site/src/puzzle_actions.Say.rename: Rename": "تغيير العنوان",
  "site/src/puzzle_actions.Say.save: Save": "حفظ",
  "site/src/puzzle_actions.Say.cancel: Cancel": "إلغاء",
  "site/src/puzzle_actions.Say.close: Close testing": "إنهاء التجربة",
  "site/src/puzzle_actions.Say.reopen: Reopen testing": "إعادة فتح التجربة",
  "site/src/puzzle_actions.Say.revise: Copy to a new draft": "نسخ إلى مسودة جديدة",
  "site/src/puzzle_actions.Say.revised: This is the new draft.": "هذه هي المسودة الجديدة.",
  "site/src/puzzle_actions.Say.delete_question: Delete this puzzle and all its words?": "هل تحذف هذه الشبكة بكل كلماتها؟",
  "site/src/puzzle_actions.Say.delete_accept: Delete it": "احذفها",
  "site/src/puzzle_layout.Say.parts: Parts of the puzzle": "أقسام الشبكة",
  "site/src/puzzle_layout.Say.words: Words": "الكلمات",
  "site/src/puzzle_layout.Say.testers: Testers": "المجرّبون",
  "site/src/puzzle_layout.Say.results: Results": "النتائج",
  "site/src/replay.Say.replay: Replay": "أعد العرض",
  "site/src/replay.Say.pause: Pause": "إيقاف مؤقت",
  "site/src/replay.Say.shown: Answers shown": "الأجوبة المعروضة",
  "site/src/replay.Say.out_of: {count} of {total}": "{count} من {total}",
  "site/src/report_screen.Say.your_order: In the order you got them": "بترتيب وصولك إليها",
  "site/src/report_screen.Say.progress: {answered} of {words} answered": "أجبت عن {answered} من {words}",
  "site/src/report_screen.Say.private: Nobody else sees this until you make it final.": "لا يراه أحد غيرك قبل أن تعتمده.",
  "site/src/report_screen.Say.is_final: Your report is final.": "تقريرك نهائي.",
  "site/src/report_screen.Say.is_closed: The compiler closed testing before your report was final.": "أغلق المُعِدّ باب التجربة قبل أن تعتمد تقريرك.",
  "site/src/report_screen.Say.finish: Make it final": "اعتمد التقرير",
  "site/src/report_screen.Say.finish_question: Make your report final?": "هل تعتمد تقريرك نهائيًا؟",
  "site/src/report_screen.Say.finish_detail: You'll see the answers and everyone's results, so it can't be changed afterward. {blank, plural, =0 {You've answered every clue.} one {# blank word will count as never solved. But it fills itself in if your right answers give all of its letters.} other {# blank words will count as never solved. But a word fills itself in if your right answers give all of its letters.}}": "سترى الأجوبة ونتائج الجميع، ولذلك لا يمكن تغييره بعدها. {blank, plural, =0 {أجبت عن كل التعريفات.} other {الكلمات المتروكة، وعددها #، تُحسب غير محلولة، إلا ما أعطت أجوبتك الصحيحة كل حروفه فاكتمل وحده.}}",
  "site/src/report_screen.Say.not_added: First add or clear what you've typed beside the clues: {answers}": "أضف أولًا ما كتبته بجانب التعريفات، أو امسحه: {answers}",
  "site/src/report_screen.Say.note: A note for the compiler and the other testers (optional)": "ملاحظة للمُعِدّ وبقية المجرّبين (اختيارية)",
  "site/src/report_screen.Say.finish_accept: Hand it in": "سلّمه",
  "site/src/report_screen.Say.not_yet: Not yet": "ليس الآن",
  "site/src/reset_screens.Say.forgot: Forgot your password?": "نسيت كلمة المرور؟",
  "site/src/reset_screens.Say.email: Email": "البريد الإلكتروني",
  "site/src/reset_screens.Say.send: Send a link": "أرسل رابطًا",
  "site/src/reset_screens.Say.sent: If that address has an account, a link is on its way. We send at most one every ten minutes. If your invitation has expired, ask to be invited again.": "إن كان لهذا البريد حساب فالرابط في طريقه إليه. لا نرسل أكثر من رابط كل عشر دقائق. وإن انتهت صلاحية دعوتك فاطلب دعوة جديدة.",
  "site/src/reset_screens.Say.choose: Choose a password": "اختر كلمة مرور",
  "site/src/reset_screens.Say.is_set: Your password has been set.": "حُفظت كلمة مرورك.",
  "site/src/reset_screens.Say.sign_in: Sign in with it": "سجّل الدخول بها",
  "site/src/sign_in.Say.sign_in: Sign in": "دخول",
  "site/src/reset_screens.Say.password: Password": "كلمة المرور",
  "site/src/reset_screens.Say.set: Set password": "حفظ كلمة المرور",
  "site/src/reset_screens.Say.new_link: Get a new link": "اطلب رابطًا جديدًا",
  "site/src/result_table.Say.answer: Answer": "الجواب",
  "site/src/solving_order.Say.answer: Your answer": "جوابك",
  "site/src/word_forms.Say.answer: Answer": "الجواب",
  "site/src/words_screen.Say.answer: Answer": "الجواب",
  "site/src/result_table.Say.clue: Clue": "التعريف",
  "site/src/result_table.Say.verdict: Verdict": "التصنيف",
  "site/src/result_table.Say.last_round: Last round": "الجولة السابقة",
  "site/src/result_table.Say.new_word: New": "جديدة",
  "site/src/result_table.Say.solved: Solved by": "حلّها",
  "site/src/result_table.Say.no_letters: With no letters": "بلا حروف",
  "site/src/word_detail.Say.unaided: Solved {step, selectordinal, one {#st} two {#nd} few {#rd} other {#th}}, from the clue alone.": "الجواب رقم {step}، من التعريف وحده.",
  "site/src/result_table.Say.help_given: Letters given": "حروف أعطتها",
  "site/src/result_table.Say.download: Download": "تنزيل",
  "site/src/results_screen.Say.no_reports: No report is final yet. The results will appear here as soon as one is.": "لا تقرير نهائيًا بعد. ستظهر النتائج هنا مع أول تقرير.",
  "site/src/results_screen.Say.set_aside: The compiler has set aside these testers' reports, so they count toward nothing here:": "استبعد المُعِدّ تقارير هؤلاء المجرّبين، فلا تُحسب في شيء هنا:",
  "site/src/results_screen.Say.all_set_aside: Every final report is set aside, so there are no results to show.": "كل التقارير النهائية مستبعدة، فلا نتائج تُعرض.",
  "site/src/notes.Say.notes: What the testers said": "ملاحظات المجرّبين",
  "site/src/side_panel.Say.show_all: Show every word": "اعرض كل الكلمات",
  "site/src/replay.Say.whose: Whose results": "صاحب النتائج",
  "site/src/replay.Say.everyone: All testers ({count})": "كل المجرّبين ({count})",
  "site/src/findings_view.Say.key_for_all: An arrow points the way that help mostly went, and is thicker for more testers. A word's filled squares count the letters that its solvers had, on average.": "يشير السهم إلى الاتجاه الغالب للمساعدة، ويزداد سمكًا بعدد المجرّبين. والمربعات الممتلئة تحت الكلمة هي متوسط ما ظهر من حروفها لمن حلّوها.",
  "site/src/findings_view.Say.key_for_one: The numbers give the order, and each arrow is one letter of help. A word's filled squares count the letters that were already there.": "الأرقام هي ترتيب الحل، وكل سهم مساعدة بحرف واحد. والمربعات الممتلئة تحت الكلمة هي عدد ما كان ظاهرًا من حروفها.",
  "site/src/counting_switch.Say.reading: How to count": "طريقة الحساب",
  "site/src/counting_switch.Say.as_said: As testers said": "كما قال المجرّبون",
  "site/src/counting_switch.Say.by_order: By order alone": "بالترتيب وحده",
  "site/src/counting_switch.Say.hindsight: Hindsight flatters, so “By order alone” leaves out the testers' marks and filled-in words.": "كل جواب يبدو سهلًا بعد معرفته، ولذلك يُسقط «بالترتيب وحده» علامات المجرّبين والكلمات التي اكتملت وحدها.",
  "site/src/sign_in.Say.welcome: Welcome": "أهلًا وسهلًا",
  "site/src/sign_in.Say.uncertain: Your account may have been created. If you can't sign in, try again.": "ربما أُنشئ حسابك. إن تعذّر الدخول فحاول من جديد.",
  "site/src/sign_in.Say.name: Name": "الاسم",
  "site/src/verdicts.Say.name: {verdict, select, opener {Opener} needed_help {Needed help} other {Dead end}}": "{verdict, select, opener {مفتاح} needed_help {احتاجت إلى مساعدة} other {طريق مسدود}}",
  "site/src/sign_in.Say.code_sent: We've emailed you a code.": "أرسلنا رمزًا إلى بريدك.",
  "site/src/sign_in.Say.code: Code": "الرمز",
  "site/src/sign_in.Say.join: Join": "انضمّ",
  "site/src/sign_in.Say.ended: Your session has ended.": "انتهت جلستك.",
  "site/src/sign_in.Say.as_visitor: Continue as a visitor": "تابع زائرًا",
  "site/src/solving_order.Say.order: Your answers": "أجوبتك",
  "site/src/solving_order.Say.nothing_yet: Your answers will be listed here. Drag one if it's out of order.": "ستظهر أجوبتك هنا. اسحب أي جواب ليس في مكانه.",
  "site/src/solving_order.Say.correct: Correct {answer}": "تصحيح {answer}",
  "site/src/solving_order.Say.take_out: Take out {answer}": "حذف {answer}",
  "site/src/solving_order.Say.how_to_mark: You can give each answer one mark. Press it again to clear it.": "يمكنك أن تضع على كل جواب علامة واحدة. اضغطها ثانيةً لتمسحها.",
  "site/src/solving_order.Say.mark_for: {mark}: {answer}": "{mark}: {answer}",
  "site/src/testers_screen.Say.nobody: Nobody has asked to test this puzzle yet.": "لم يطلب أحد تجربة هذه الشبكة بعد.",
  "site/src/testers_screen.Say.link: Invitation link": "رابط الدعوة",
  "site/src/testers_screen.Say.copy_link: Copy the link": "انسخ الرابط",
  "site/src/testers_screen.Say.copied: The link is copied.": "نُسخ الرابط.",
  "site/src/testers_screen.Say.not_open: People can only ask to test while testing is open.": "لا تصل الطلبات إلا وباب التجربة مفتوح.",
  "site/src/testers_screen.Say.let_in: Let in": "قبول",
  "site/src/testers_screen.Say.let_in_named: Let {name} in": "قبول {name}",
  "site/src/testers_screen.Say.remove: Remove": "إزالة",
  "site/src/word_forms.Say.remove: Remove the word": "احذف الكلمة",
  "site/src/testers_screen.Say.remove_named: Remove {name}": "إزالة {name}",
  "site/src/testers_screen.Say.remove_question: Remove {name}?": "هل تزيل {name}؟",
  "site/src/testers_screen.Say.remove_detail: Any report that they've begun will be lost.": "سيضيع ما كُتب من التقرير.",
  "site/src/testers_screen.Say.remove_accept: Remove them": "تأكيد الإزالة",
  "site/src/testers_screen.Say.is_set_aside: Not counted": "لا يُحسب",
  "site/src/testers_screen.Say.set_aside: Set aside": "استبعاد",
  "site/src/testers_screen.Say.set_aside_named: Set aside {name}'s report": "استبعاد تقرير {name}",
  "site/src/testers_screen.Say.count_again: Count again": "احسبه من جديد",
  "site/src/testers_screen.Say.count_again_named: Count {name}'s report again": "احسب تقرير {name} من جديد",
  "site/src/verdicts.Say.for_all: {verdict, select, opener {At least half of its solvers had no letters} needed_help {Most of its solvers had crossing letters} other {Fewer than half of the testers solved it}}": "{verdict, select, opener {حلّها بلا حروف نصفُ من حلّوها أو أكثر} needed_help {أكثر من حلّوها كانت لديهم حروف منها} other {حلّها أقل من نصف المجرّبين}}",
  "site/src/verdicts.Say.for_one: {verdict, select, opener {Solved from the clue alone} needed_help {Solved with crossing letters} other {Left blank, or answered wrongly}}": "{verdict, select, opener {حُلّت من التعريف وحده} needed_help {حُلّت بحروف التقاطع} other {تُركت فارغة، أو كان جوابها خطأ}}",
  "site/src/verdicts.Say.tally: {unaided} from the clue alone, {helped} with help, {unsolved} never": "{unaided} من التعريف وحده، و{helped} بمساعدة، و{unsolved} بلا حل",
  "site/src/verdicts.Say.said_for_all: {verdict, select, opener {At least half of its solvers had no letters, or knew it} needed_help {Most of its solvers had letters, and didn't say that they knew it} other {Fewer than half of the testers solved it}}": "{verdict, select, opener {نصف من حلّوها أو أكثر حلّوها بلا حروف أو عرفوها} needed_help {أكثر من حلّوها كانت لديهم حروف منها، ولم يقولوا إنهم عرفوها} other {حلّها أقل من نصف المجرّبين}}",
  "site/src/verdicts.Say.said_for_one: {verdict, select, opener {Solved with no letters, or marked “Knew it”} needed_help {Solved with help from crossing letters, or filled itself in} other {Answered wrongly, or left blank with letters missing}}": "{verdict, select, opener {حُلّت بلا حروف، أو عليها علامة «عرفتها»} needed_help {حُلّت بمساعدة حروف التقاطع، أو اكتملت وحدها} other {كان جوابها خطأ، أو تُركت فارغة ولم تكتمل حروفها}}",
  "site/src/welcome.Say.headline: Which clues open your arrowword?": "أي التعريفات يفتح كلماتك السهمية؟",
  "site/src/welcome.Say.example: See an example": "شاهد مثالًا",
  "site/src/shortlists.Say.start_here: Where to look first": "ابدأ من هنا",
  "site/src/shortlists.Say.ways_in: The openers that gave the most letters": "المفاتيح التي أعطت أكثر الحروف",
  "site/src/shortlists.Say.stuck: The dead ends that stopped the most testers": "الكلمات التي أوقفت أكثر المجرّبين",
  "site/src/shortlists.Say.misread: Clues that drew a wrong answer": "تعريفات قادت إلى جواب خطأ",
  "site/src/shortlists.Say.hint: Choose any word to see how each tester got it.": "اختر أي كلمة لترى كيف وصل إليها كل مجرّب.",
  "site/src/word_detail.Say.unsolved: Never solved, with {had} of {length} letters by the end.": "لم تُحلّ، وظهر من حروفها في النهاية {had} من {length}.",
  "site/src/word_detail.Say.letters_from: Letters from {words}": "الحروف من {words}",
  "site/src/word_detail.Say.wrote: Wrote {answer}": "الجواب المكتوب: {answer}",
  "site/src/word_detail.Say.wrote_accepted: Wrote {answer}, which counts as right": "الجواب المكتوب: {answer}، ويُحسب صحيحًا",
  "site/src/accept_button.Say.accept: Count it as right": "احسبه صحيحًا",
  "site/src/accept_button.Say.accept_hint: This is for a tester who had the grid's word on paper, and slipped in copying it. It will count as help to the crossing words.": "هذا لمجرّب كتب كلمة الشبكة على الورق ثم أخطأ في نقلها. وستُحسب مساعدةً للكلمات المتقاطعة معها.",
  "site/src/accept_button.Say.reject: Count it as wrong": "احسبه خطأ",
  "site/src/word_detail.Say.filled_in: Left blank, but it filled itself in from the crossings.": "تُركت فارغة، لكنها اكتملت وحدها من التقاطعات.",
  "site/src/word_detail.Say.marked: Marked “{mark}”": "العلامة: «{mark}»",
  "site/src/word_detail.Say.marked_in_vain: Marked “{mark}”, which doesn't count {is_wrong, select, true {on a wrong answer} other {without any letters}}": "العلامة: «{mark}»، ولا تُحسب {is_wrong, select, true {على جواب خطأ} other {إذ لم يكن ظاهرًا منها حرف}}",
  "site/src/shortlists.Say.to_rewrite: Clues to rewrite": "تعريفات تحتاج إلى إعادة صياغة",
  "site/src/word_forms.Say.new_answer: New answer": "جواب جديد",
  "site/src/word_forms.Say.new_clue: Its clue": "تعريفه",
  "site/src/words_screen.Say.crosses: Crosses": "تتقاطع مع",
  "site/src/words_screen.Say.no_clue: No clue yet": "لا تعريف بعد",
  "site/src/words_screen.Say.change_word: Edit {answer}": "تعديل {answer}",
  "site/src/words_screen.Say.totals: {words, plural, one {# word} other {# words}}, {crossings, plural, one {# crossing} other {# crossings}}": "الكلمات: {words}، التقاطعات: {crossings}",
  "site/src/marks.Say.name: {mark, select, knew_it {Knew it} other {Letters only}}": "{mark, select, knew_it {عرفتها} other {بالحروف فقط}}",
  "site/src/marks.Say.meaning: {mark, select, knew_it {The clue alone would have given it to me.} other {The crossing letters gave it to me, and the clue didn't.}}": "{mark, select, knew_it {كان التعريف وحده يكفيني لأصل إليها.} other {أوصلتني إليها حروف التقاطع، لا التعريف.}}",
  "site/src/marks.Say.effect: {mark, select, knew_it {The tester says that the clue alone would have given it. A right answer is then an opener for them, and their letters aren't help.} other {The tester says that the crossing letters gave it, and the clue didn't. That counts for a right answer, if they had any letters.}}": "{mark, select, knew_it {يقول المجرّب إن التعريف وحده كان يكفيه. فإن صحّ جوابه كانت الكلمة مفتاحًا عنده، ولم تُحسب حروفها الظاهرة مساعدة.} other {يقول المجرّب إن حروف التقاطع أوصلته إليها، لا التعريف. ويُحسب ذلك إن صحّ جوابه وكان ظاهرًا منها حرف أو أكثر.}}",
  "site/src/marks.Say.explain: Marks, filled-in words and the sign": "العلامات والكلمات المكتملة وحدها والإشارة",
  "site/src/marks.Say.filled_in: Filled itself in": "اكتملت وحدها",
  "site/src/marks.Say.filled_in_effect: It was left blank, but right answers gave all of its letters. It counts as solved last, and marked “Letters only”.": "تُركت فارغة، لكن الأجوبة الصحيحة أعطت كل حروفها. تُحسب كأنها حُلّت أخيرًا وعليها علامة «بالحروف فقط».",
  "site/src/marks.Say.sign: A clue to rewrite": "تعريف يحتاج إلى إعادة صياغة",
  "site/src/marks.Say.sign_effect: “Letters only” counts for at least half of its solvers. The sign is in the network for all testers.": "تُحسب «بالحروف فقط» لنصف من حلّوها أو أكثر. وتظهر هذه الإشارة في خريطة كل المجرّبين.",
  "document: Where Solvers Broke Through": "من أين انفتحت الشبكة",
  "text: This isn't valid.": "هذه القيمة غير صالحة.",
  "text: Choose one of the options.": "اختر أحد الخيارات.",
  "text: Part of this form may not have loaded. Continue anyway?": "ربما لم يُحمَّل جزء من هذا النموذج. هل تتابع؟",
  "text: This form hasn't finished loading. Please try again.": "لم يكتمل تحميل هذا النموذج. حاول من جديد.",
  "text: Keep mine": "أبقِ ما كتبتُ",
  "text: Use theirs": "خذ التعديل الآخر",
  "text: The form that you sent before this page loaded was saved.": "حُفظ النموذج الذي أرسلته قبل تحميل هذه الصفحة.",
  "text: You removed a row.": "حذفت صفًّا.",
  "text: This wasn't sent, because you've continued it in another tab.": "لم يُرسل هذا لأنك تابعته في تبويب آخر.",
  "text: This device can't store all of your changes, so keep this page open.": "لا يستطيع هذا الجهاز تخزين كل تغييراتك، فأبقِ الصفحة مفتوحة.",
  "text: This wasn't sent, because what you sent before may have been saved.": "لم يُرسل هذا لأن ما أرسلته قبله ربما حُفظ.",
  "text: These couldn't be put back:": "تعذّرت استعادة ما يلي:",
  "text: It was saved": "حُفظ",
  "text: It wasn't saved": "لم يُحفظ",
  "text: Continue here": "تابع هنا",
  "text: Discard all of your changes, including the ones that you've just made?": "هل تتخلّى عن كل تغييراتك، ومنها ما أجريته الآن؟",
  "text: Keep them": "أبقِها",
  "text: Discard": "تخلَّ عنه",
  "text: Discard them all": "تخلَّ عنها كلها",
  "text: You typed this earlier, and it hasn't been saved.": "كتبت هذا من قبل، ولم يُحفظ بعد.",
  "text: This page is finding out whether this was saved.": "تتحقّق الصفحة من حفظ هذا.",
  "text: This may already have been saved. Please check once you have a connection, and then say which.": "ربما حُفظ هذا. تحقّق من ذلك حين يعود الاتصال، ثم اختر ما حدث.",
  "text: This wasn't saved. Please send it again.": "لم يُحفظ هذا. أرسله من جديد.",
  "text: You typed this in another tab, and it hasn't been saved.": "كتبت هذا في تبويب آخر، ولم يُحفظ بعد.",
  "text: Another tab is sending this.": "يُرسَل هذا الآن من تبويب آخر.",
  "text: This changed while you were editing.": "تغيّر هذا أثناء تعديلك.",
  "text: This page changed before you could answer “{text}”": "تغيّرت الصفحة قبل أن تجيب عن «{text}»",
  "text: Signing out. Please keep this page open while your changes are sent.": "جارٍ الخروج. أبقِ الصفحة مفتوحة حتى تُرسل تغييراتك.",
  "text: You're signed out on this device. Waiting for the server.": "سُجّل خروجك على هذا الجهاز. بانتظار الخادم.",
  "text: There's nothing at this address.": "لا شيء في هذا العنوان.",
  "text: That wasn't saved, because the server can't be reached. Please try again.": "لم يُحفظ ذلك لتعذّر الوصول إلى الخادم. حاول من جديد.",
  "text: Something wasn't saved, because you were being signed in or out. Please try again.": "لم يُحفظ أحد التغييرات لأنه جاء أثناء الدخول أو الخروج. حاول من جديد.",
  "text: {reason} An earlier try may have been saved, so please check.": "{reason} ربما حُفظت محاولة سابقة، فتحقّق من ذلك.",
  "text: Part of it may have been done, so please check.": "ربما نُفّذ جزء منه، فتحقّق من ذلك.",
  "text: That wasn't saved, because this has changed since you opened it. Please check it and try again.": "لم يُحفظ ذلك لأن المحتوى تغيّر منذ فتحته. راجعه وحاول من جديد.",
  "text: A change wasn't kept, because its item has been closed, replaced or removed.": "لم يُحفظ أحد التغييرات لأن ما يخصّه أُغلق أو استُبدل أو حُذف.",
  "text: Waiting for the server. Please keep this page open.": "بانتظار الخادم. أبقِ الصفحة مفتوحة.",
  "text: This page couldn't be brought up to date. It will keep trying.": "تعذّر تحديث الصفحة، وستواصل المحاولة.",
  "text: It will keep trying.": "ستتواصل المحاولة.",
  "text: That was saved, but this page couldn't be brought up to date. {reason}": "حُفظ ذلك، لكن تعذّر تحديث الصفحة. {reason}",
  "text: A change made by the previous account may or may not have been saved.": "لا يُعرف هل حُفظ تغيير أجراه الحساب السابق.",
  "text: Your last change may not have been saved before you left. Please check.": "ربما لم يُحفظ آخر تغيير قبل مغادرتك. تحقّق من ذلك.",
  "text: Your last change wasn't saved before you left.": "لم يُحفظ آخر تغيير قبل مغادرتك.",
  "text: There have been too many tries. Please wait a while, and try again.": "كثرت المحاولات. انتظر قليلًا ثم حاول من جديد.",
  "text: Your earlier try was saved, so this one wasn't sent. Please check.": "حُفظت محاولتك السابقة، فلم تُرسل هذه. تحقّق من ذلك.",
  "text: Your earlier try may have been saved, so this one wasn't sent. Please check, and try again if you still need to.": "ربما حُفظت محاولتك السابقة، فلم تُرسل هذه. تحقّق، ثم أعد المحاولة إن لزم.",
  "text: That didn't get through, and wasn't saved. Please try again.": "لم يصل ذلك ولم يُحفظ. حاول من جديد.",
  "text: This page is out of date. Please reload it.": "هذه الصفحة قديمة. أعد تحميلها.",
  "text: That was saved, but this page is out of date. Please reload it.": "حُفظ ذلك، لكن الصفحة قديمة. أعد تحميلها.",
  "text: That was saved, but the server's reply was lost. Please reload the page.": "حُفظ ذلك، لكن ردّ الخادم ضاع. أعد تحميل الصفحة.",
  "text: The server isn't answering, so your change may not have been saved. This page will keep checking.": "الخادم لا يجيب، فربما لم يُحفظ تغييرك. ستواصل الصفحة التحقّق.",
  "text: The change that this page was checking on was saved after all.": "تبيّن أن التغيير الذي كانت الصفحة تتحقّق منه قد حُفظ.",
  "text: That was the same as your earlier try, so it's been saved only once.": "هذا مطابق لمحاولتك السابقة، فحُفظ مرة واحدة.",
  "text: The server refused to sign you out, so you may still be signed in.": "رفض الخادم تسجيل خروجك، فربما لا تزال جلستك مفتوحة.",
  "text: The server didn't answer. Please try again.": "لم يُجب الخادم. حاول من جديد.",
  "text: You're signed in now. Please try again.": "سُجّل دخولك الآن. حاول من جديد.",
  "text: Done": "تم",
  "text: Enter the year in full.": "اكتب السنة كاملة.",
  "text: Dismiss": "إغلاق",
  "text: This page has changed, and your text may not have been saved. You had typed: “{text}”": "تغيّرت الصفحة، وربما لم يُحفظ نصّك. كنت قد كتبت: «{text}»",
  "text: This page changed as it loaded, so nothing was done. Please try again.": "تغيّرت الصفحة أثناء تحميلها، فلم يُنفَّذ شيء. حاول من جديد.",
  "text: Some of what you typed was missed while the form was busy. Please check the form before you send it.": "فات النموذجَ بعضُ ما كتبته وهو مشغول. راجعه قبل إرساله.",
  "text: The form was busy, so it didn't take what you typed: “{text}”": "كان النموذج مشغولًا فلم يأخذ ما كتبته: «{text}»",
  "text: The form was busy, so your last press didn't count.": "كان النموذج مشغولًا فلم تُحسب ضغطتك الأخيرة.",
  "text: That could be two numbers. Write {whole} or {decimal}.": "يُقرأ هذا العدد بوجهين. اكتب {whole} أو {decimal}.",
  "text: You typed {typed}, which this field would take for {value}.": "كتبت {typed}، وسيقرؤه هذا الحقل {value}.",
  "text: This is required.": "هذا الحقل مطلوب.",
  "text: Some changes haven't been saved. Sign out anyway?": "بعض التغييرات لم يُحفظ. هل تخرج مع ذلك؟",
  "text: That changed just as you pressed it, so nothing was done. Please check it and press again.": "تغيّر هذا لحظة ضغطك عليه، فلم يُنفَّذ شيء. راجعه واضغط من جديد.",
  "text: This changed to “{text}” while you were editing.": "تغيّر هذا إلى «{text}» أثناء تعديلك.",
  "text: Please sign in.": "سجّل الدخول من فضلك.",
  "text: The server refused that.": "رفض الخادم ذلك.",
  "text: Something went wrong.": "حدث خطأ.",
  "text: The server can't be reached. Please try again.": "تعذّر الوصول إلى الخادم. حاول من جديد.",
  "text: This may or may not have been saved. Please check.": "لا يُعرف هل حُفظ هذا. تحقّق من ذلك.",
  "text: This page did not load fully.": "لم يكتمل تحميل الصفحة.",
  "text: Reload": "إعادة التحميل",
  "text: (what you haven't saved will be lost)": "(سيضيع ما لم تحفظه)",
  "text: What you had typed here has been put back.": "أُعيد ما كنت قد كتبته هنا.",
  "text: Enter a name of up to 100 characters.": "اكتب اسمًا لا يتجاوز 100 حرف.",
  "text: Enter a title of up to 80 characters.": "اكتب عنوانًا لا يتجاوز 80 حرفًا.",
  "text: Keep the note to 1,000 characters.": "يجب ألا تتجاوز الملاحظة 1000 حرف.",
  "text: That's too long for a grid.": "هذا أطول من أن يكون شبكة.",
  "text: Write an answer of 2 to 20 Arabic letters.": "اكتب جوابًا بالعربية من حرفين إلى 20 حرفًا.",
  "text: Keep the clue to 120 characters.": "يجب ألا يتجاوز التعريف 120 حرفًا.",
  "text: No matches": "لا نتائج مطابقة",
  "text: Editing": "جارٍ تعديل",
  "text: Remove": "إزالة",
  "text: Removed": "أُزيلت",
  "text: Added": "أُضيفت",
  "text: Suggestions": "اقتراحات",
  "text: Cancel": "إلغاء",
  "text: OK": "موافق",
  "text: Notifications": "الإشعارات",
  "text: This browser is too old for this page, so parts of it may not work.": "هذا المتصفح قديم، وقد لا تعمل فيه أجزاء من الصفحة.",
  "text: A password has to be 1 to 4,096 bytes.": "يجب أن يكون طول كلمة المرور بين 1 و4096 بايت.",
  "text: A puzzle can have up to 250 words.": "لا تتّسع الشبكة لأكثر من 250 كلمة.",
  "text: A puzzle that has testers can't be deleted. Close testing instead.": "لا تُحذف شبكة لها مجرّبون. أنهِ التجربة بدلًا من ذلك.",
  "text: A service that this site needs isn't available. Please try again.": "إحدى الخدمات التي يحتاج إليها الموقع غير متاحة. حاول من جديد.",
  "text: A word can have up to 20 letters. Is a # missing?": "لا تتجاوز الكلمة 20 حرفًا. هل نسيت علامة #؟",
  "text: A word can't cross itself.": "لا تتقاطع الكلمة مع نفسها.",
  "text: A word or a crossing is listed twice.": "هناك كلمة مكرّرة أو تقاطع مكرّر.",
  "text: A word, clue or crossing has changed, so this is still a draft. Look it over, and start testing again.": "تغيّرت كلمة أو تعريف أو تقاطع، فبقيت الشبكة مسودة. راجعها، ثم ابدأ التجربة من جديد.",
  "text: A word, clue or crossing has changed, so this puzzle wasn't deleted. Look it over before you delete it.": "تغيّرت كلمة أو تعريف أو تقاطع، فلم تُحذف الشبكة. راجعها قبل أن تحذفها.",
  "text: Every row needs the same number of squares.": "يجب أن يتساوى عدد الخانات في كل الصفوف.",
  "text: List at least two words that cross first.": "أدخل أولًا كلمتين متقاطعتين على الأقل.",
  "text: No final report has that answer.": "ليس هذا الجواب في أي تقرير نهائي.",
  "text: Only a final report can be set aside.": "لا يُستبعد إلا تقرير نهائي.",
  "text: Sign in again first.": "سجّل الدخول من جديد أولًا.",
  "text: Testing has already started.": "بدأت التجربة من قبل.",
  "text: Testing has started, so the words can't change. Make a new draft instead.": "بدأت التجربة، فلا يمكن تغيير الكلمات. أنشئ مسودة جديدة.",
  "text: Testing hasn't started yet.": "لم تبدأ التجربة بعد.",
  "text: That account has been disabled.": "هذا الحساب معطّل.",
  "text: That account needs a code to sign in, and this page can't take one.": "يحتاج هذا الحساب إلى رمز للدخول، وهذه الصفحة لا تقبل رموزًا.",
  "text: That clue isn't in this puzzle.": "ليس هذا التعريف في هذه الشبكة.",
  "text: That code is wrong or has expired.": "الرمز خطأ أو انتهت صلاحيته.",
  "text: That didn't go through, because this has changed since you saw it. Please check it and try again.": "لم يُنفَّذ ذلك لأن المحتوى تغيّر منذ رأيته. راجعه وحاول من جديد.",
  "text: That doesn't fit the word's {squares} squares.": "لا يطابق هذا خانات الكلمة، وعددها {squares}.",
  "text: That email address already has an account. If it's yours, sign in.": "لهذا البريد حساب. إن كان لك فسجّل الدخول.",
  "text: That grid has no word of two letters or more.": "ليس في هذه الشبكة كلمة من حرفين أو أكثر.",
  "text: That invitation doesn't lead to a puzzle. Ask the compiler for a new link.": "لا تقود هذه الدعوة إلى شبكة. اطلب من المُعِدّ رابطًا جديدًا.",
  "text: That isn't a valid email address.": "هذا البريد الإلكتروني غير صالح.",
  "text: That isn't a valid name or email address.": "هذا الاسم أو البريد غير صالح.",
  "text: That isn't your current password.": "هذه ليست كلمة مرورك الحالية.",
  "text: That isn't your password.": "هذه ليست كلمة مرورك.",
  "text: That name or email address already has an account.": "لهذا الاسم أو البريد حساب.",
  "text: That name or email address already has an account. If it's yours, sign in.": "لهذا الاسم أو البريد حساب. إن كان لك فسجّل الدخول.",
  "text: That password is too common.": "كلمة المرور هذه شائعة جدًا.",
  "text: That puzzle doesn't exist, or you aren't one of its testers.": "هذه الشبكة غير موجودة، أو لست من مجرّبيها.",
  "text: That tester has been removed.": "أُزيل هذا المجرّب.",
  "text: That word has been removed.": "حُذفت هذه الكلمة.",
  "text: That word has been taken out of your report.": "حُذفت هذه الكلمة من تقريرك.",
  "text: That word is already in your report.": "هذه الكلمة في تقريرك من قبل.",
  "text: That's only for the puzzle's compiler.": "هذا لمُعِدّ الشبكة وحده.",
  "text: The compiler has closed testing.": "أغلق المُعِدّ باب التجربة.",
  "text: The compiler hasn't let you in yet.": "لم يقبلك المُعِدّ بعد.",
  "text: The password can't be the name that you sign in with.": "لا يجوز أن تكون كلمة المرور هي اسم الدخول.",
  "text: The password is too long. It can be at most {count} bytes.": "كلمة المرور طويلة جدًا. حدّها {count} بايت.",
  "text: The password is too long. It can have at most {count} characters.": "كلمة المرور طويلة جدًا. أقصى عدد لحروفها {count}.",
  "text: The password is too short. It needs at least {count} characters.": "كلمة المرور قصيرة جدًا. أقل عدد لحروفها {count}.",
  "text: Their report is final, so it stays.": "هذا التقرير نهائي، فلا يُحذف.",
  "text: There have been too many attempts. Try again later.": "كثرت المحاولات. انتظر قليلًا ثم حاول من جديد.",
  "text: This draft already has words.": "في هذه المسودة كلمات من قبل.",
  "text: This link has been used or has expired.": "استُعمل هذا الرابط أو انتهت صلاحيته.",
  "text: This site can't send email yet.": "لا يستطيع الموقع إرسال البريد بعد.",
  "text: This site has no room to save that. Please try again later.": "لا مساحة في الموقع لحفظ ذلك. حاول لاحقًا.",
  "text: Those details don't match an account.": "هذه البيانات لا تطابق أي حساب.",
  "text: Two words of the same length have the clue “{clue}”. Add something that tells them apart, such as the row.": "لكلمتين بالطول نفسه التعريف «{clue}». أضف ما يميّز بينهما، كرقم الصف.",
  "text: Two words would have to cross “{answer}” in the same square.": "ستتقاطع كلمتان مع «{answer}» في الخانة نفسها.",
  "text: Use only Arabic letters and #.": "استعمل الحروف العربية وعلامة # فقط.",
  "text: You aren't allowed to do that.": "ليس مسموحًا لك بذلك.",
  "text: You can start up to 100 puzzles a day. Delete a new one, or try tomorrow.": "يمكنك أن تبدأ 100 شبكة في اليوم على الأكثر. احذف شبكة جديدة، أو حاول غدًا.",
  "text: You can't test your own puzzle.": "لا يمكنك تجربة شبكتك.",
  "text: You don't have enough storage left for that.": "لم تبقَ لك مساحة كافية لذلك.",
  "text: You need an invitation to join.": "تحتاج إلى دعوة لتنضمّ.",
  "text: You sign in with your organization's account, so you can't add another way to sign in.": "تدخل بحساب مؤسستك، فلا يمكنك إضافة طريقة أخرى للدخول.",
  "text: You'll see the results when your own report is final.": "سترى النتائج حين يصير تقريرك نهائيًا.",
  "text: You've already been invited. To choose a password, open the link in your invitation. If that's lost or has expired, ask to be invited again.": "سبق أن دُعيت. لتختار كلمة مرور، افتح الرابط في دعوتك. وإن ضاع أو انتهت صلاحيته فاطلب دعوة جديدة.",
  "text: Your account has been created. Please sign in.": "أُنشئ حسابك. سجّل الدخول من فضلك.",
  "text: Your report is final, so it can't change.": "تقريرك نهائي، فلا يمكن تغييره.",
  "text: Your report isn't as you saw it, so it's still open. Press “Not yet”, and check its answers, order and marks.": "تقريرك ليس كما رأيته، فلم يُعتمد. اضغط «ليس الآن»، وراجع أجوبته وترتيبها وعلاماتها.",
  "text: “{answer}” has no clue yet.": "ليس لكلمة «{answer}» تعريف بعد.",
  "text: “{answer}” would have more crossings than letters.": "ستزيد تقاطعات «{answer}» على عدد حروفها.",
  "text: “{first}” can't cross “{second}”, since their other crossings make them parallel.": "لا تتقاطع «{first}» مع «{second}»، إذ تجعلهما تقاطعاتهما الأخرى متوازيتين.",
  "text: “{first}” can't cross “{second}”, since they share no letter.": "لا تتقاطع «{first}» مع «{second}»، إذ لا حرف مشتركًا بينهما."
}
