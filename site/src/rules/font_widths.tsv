284	284	 
391	487	'
410	410	 
455	569	ijlįĵĺļłſіјΐίιϊ‘’‚
532	573	|¦
569	565	Ї
569	569	 ,./I\ ·ÌÍÎÏìíîïĨĩĪīĬĭĮİıІỉịΙΪ
569	576	ї
569	682	!:;[]ftţŧț
597	789	ľ
604	604	ỈỊ
651	651	ʼ
682	682	()-`¡¨²³´¸¹
682	797	rŕŗř
682	1024	“”„
684	797	{}
684	981	ŀ
717	717	•
727	971	"
747	853	гѓ
748	748	º
758	758	ª
768	981	ť
786	970	Ί
797	797	*
809	914	τ
819	819	°
842	915	ґ
896	1025	кќ
903	943	ζ
909	1139	ĳ
913	924	έ
913	972	ε
917	912	ξ
938	1003	т
939	1018	з
961	1196	^
987	1065	ς
1001	997	Ґ
1024	1024	zźżž
1024	1139	JcksvxyçýÿćĉċčĴķĸśŝşšŷЈсухѕșỳγλν
1024	1142	κ
1045	1131	эє
1067	1189	ч
1067	1259	ь
1075	1179	χ
1088	1259	в
1100	1139	¶
1109	1161	ЃГ
1109	1195	я
1109	1237	п
1120	1192	ΰυϋύ
1124	1124	±÷
1128	1231	Γ
1131	1131	¯
1131	1237	н
1139	1107	θ
1139	1139	#$0123456789_ae¢£¤¥§«»àáâãäåèéêëāăąēĕėęěаеё–€
1139	1251	?LbdghnopquðñòóôõöùúûüþđĝğġģĥħĹĻĽĿŁńņňŋōŏőũūŭůűųорђћήηοό
1140	1242	δ
1144	1259	ий
1165	1267	ρ
1173	1259	ц
1173	1265	б
1178	1250	β
1180	1180	µ
1180	1253	μ
1184	1259	άα
1193	1250	ЌК
1195	1300	д
1195	1301	л
1196	1196	+<=>~¬×
1212	1212	ỵỷỹ
1237	1283	З
1237	1451	ŉ
1251	1251	FTZ¿ßøŢŤŦŹŻŽТȚỴỶỸΖΤ
1253	1253	ơọỏốồổỗộớờởỡợ
1255	1255	ạảấầẩẫậắằẳẵặ
1259	1472	ď
1260	1260	ẹẻẽếềểễệ
1264	1401	σ
1266	1229	Σ
1280	1493	ъ
1294	1294	ẸẺẼẾỀỂỄỆ
1298	1298	ưụủứừửữự
1301	1274	ЎУ
1328	1465	φ
1331	1318	Ξ
1344	1437	Л
1344	1472	БЬ
1365	1439	Ч
1366	1366	EPSVXYÈÉÊËÝÞĒĔĖĘĚŚŜŞŠŶŸЅЕРХȘỲΕΡΥΧΫ
1366	1479	&ABKÀÁÂÃÄÅĀĂĄĶАВΑΒΚ
1367	1370	Ё
1367	1479	Ά
1368	1366	Λ
1368	1472	Δ
1370	1452	ж
1387	1459	Д
1401	1401	ẠẢẤẦẨẪẬẮẰẲẴẶ
1408	1515	м
1413	1568	π
1460	1543	ψ
1472	1457	ЄЭ
1472	1472	ЏИЙП
1472	1749	ы
1479	1472	Я
1479	1479	CDHNRUÇÐÑÙÚÛÜĆĈĊČĎĐĤĦŃŅŇŔŖŘŨŪŬŮŰŲНСΗΝΠ
1479	1593	wŵ
1481	1481	Ŋ
1499	1499	ỤỦ
1505	1607	Ĳ
1509	1509	©®
1515	1496	Ц
1531	1642	Ω
1536	1749	ю
1541	1716	Ώ
1557	1748	Ф
1586	1689	Ό
1593	1593	GOQÒÓÔÕÖØĜĞĠĢŌŎŐОΘΟ
1599	1730	ωώ
1606	1747	Έ
1612	1612	ỌỎỐỒỔỖỘ
1621	1781	Ъ
1634	1681	Φ
1643	1707	ш
1664	1856	њ
1685	1728	щ
1685	1792	ф
1706	1706	MМΜ
1706	1821	m
1708	1708	¼½¾
1711	1657	Ψ
1716	1855	Ή
1749	1792	Ћ
1752	1899	Ύ
1757	1757	ƯỨỪỬỮỰ
1771	1813	Ђ
1813	2005	Ы
1821	1821	%æ
1856	1984	љ
1870	1870	ƠỚỜỞỠỢ
1877	2058	Ш
1891	1851	Ж
1920	2087	Щ
1933	1933	WœŴ
2048	2048	ÆŒ—…™
2069	2112	Ю
2069	2176	Њ
2079	1997	@
2165	2240	Љ
2197	2283	№
