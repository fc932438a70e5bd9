391	487	'
455	569	ijlįĵĺļłſіј‘’‚
532	573	|¦
569	565	Ї
569	569	 ,./I\ ·ÌÍÎÏìíîïĨĩĪīĬĭĮİıІ
569	576	ї
569	682	!:;[]ftţŧ
597	789	ľ
682	682	()-`¡¨²³´¸¹
682	797	rŕŗř
682	1024	“”„
684	797	{}
684	981	ŀ
717	717	•
727	971	"
747	853	гѓ
748	748	º
758	758	ª
768	981	ť
797	797	*
819	819	°
842	915	ґ
896	1025	кќ
909	1139	ĳ
938	1003	т
939	1018	з
961	1196	^
1001	997	Ґ
1024	1024	zźżž
1024	1139	JcksvxyçýÿćĉċčĴķĸśŝşšŷЈсухѕ
1045	1131	эє
1067	1189	ч
1067	1259	ь
1088	1259	в
1100	1139	¶
1109	1161	ЃГ
1109	1195	я
1109	1237	п
1124	1124	±÷
1131	1131	¯
1131	1237	н
1139	1139	#$0123456789_ae¢£¤¥§«»àáâãäåèéêëāăąēĕėęěаеё–€
1139	1251	?LbdghnopquðñòóôõöùúûüþđĝğġģĥħĹĻĽĿŁńņňŋōŏőũūŭůűųорђћ
1144	1259	ий
1173	1259	ц
1173	1265	б
1180	1180	µ
1193	1250	ЌК
1195	1300	д
1195	1301	л
1196	1196	+<=>~¬×
1237	1283	З
1237	1451	ŉ
1251	1251	FTZ¿ßøŢŤŦŹŻŽТ
1259	1472	ď
1280	1493	ъ
1301	1274	ЎУ
1344	1437	Л
1344	1472	БЬ
1365	1439	Ч
1366	1366	EPSVXYÈÉÊËÝÞĒĔĖĘĚŚŜŞŠŶŸЅЕРХ
1366	1479	&ABKÀÁÂÃÄÅĀĂĄĶАВ
1367	1370	Ё
1370	1452	ж
1387	1459	Д
1408	1515	м
1472	1457	ЄЭ
1472	1472	ЏИЙП
1472	1749	ы
1479	1472	Я
1479	1479	CDHNRUÇÐÑÙÚÛÜĆĈĊČĎĐĤĦŃŅŇŔŖŘŨŪŬŮŰŲНС
1479	1593	wŵ
1481	1481	Ŋ
1505	1607	Ĳ
1509	1509	©®
1515	1496	Ц
1536	1749	ю
1557	1748	Ф
1593	1593	GOQÒÓÔÕÖØĜĞĠĢŌŎŐО
1621	1781	Ъ
1643	1707	ш
1664	1856	њ
1685	1728	щ
1685	1792	ф
1706	1706	MМ
1706	1821	m
1708	1708	¼½¾
1749	1792	Ћ
1771	1813	Ђ
1813	2005	Ы
1821	1821	%æ
1856	1984	љ
1877	2058	Ш
1891	1851	Ж
1920	2087	Щ
1933	1933	WœŴ
2048	2048	ÆŒ—…™
2069	2112	Ю
2069	2176	Њ
2079	1997	@
2165	2240	Љ
2197	2283	№
