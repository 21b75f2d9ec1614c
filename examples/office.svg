<svg xmlns="http://www.w3.org/2000/svg" width="1709" height="1136" viewBox="0 0 1709 1136" font-family="DejaVu Sans Mono, Menlo, Consolas, Liberation Mono, monospace" font-size="12">
<title>Tunnels inside tunnels</title>
<rect x='0' y='0' width='1709' height='1136' rx='0' fill='#ffffff'/>
<g transform='translate(24 24)'>
<text y='20' font-size='20' font-weight='bold' fill='#1e293b'>Tunnels inside tunnels</text>
<text x='0' y='42' fill='#5b677a' text-anchor='start' font-weight='normal'>5 sessions, 8 ports, nothing flagged.</text>
</g>
<g transform='translate(24 90)'>
<rect x='0' y='0' width='149' height='604' rx='8' fill='#f3f5f9'/>
<rect x='0' y='0' width='149' height='30' rx='8' fill='#1d4ed8'/>
<text x='74' y='19' fill='#ffffff' text-anchor='middle' font-weight='bold'>laptop</text>
<rect x='351' y='0' width='353' height='604' rx='8' fill='#f3f5f9'/>
<rect x='351' y='0' width='353' height='30' rx='8' fill='#0f766e'/>
<text x='527' y='19' fill='#ffffff' text-anchor='middle' font-weight='bold'>bastion</text>
<rect x='906' y='0' width='117' height='604' rx='8' fill='#f3f5f9'/>
<rect x='906' y='0' width='117' height='30' rx='8' fill='#7e22ce'/>
<text x='964' y='19' fill='#ffffff' text-anchor='middle' font-weight='bold'>app</text>
<rect x='1063' y='0' width='142' height='604' rx='8' fill='#f3f5f9'/>
<rect x='1063' y='0' width='142' height='30' rx='8' fill='#4d7c0f'/>
<text x='1134' y='19' fill='#ffffff' text-anchor='middle' font-weight='bold'>vault</text>
<rect x='1311' y='0' width='159' height='604' rx='8' fill='#f3f5f9'/>
<rect x='1311' y='0' width='159' height='30' rx='8' fill='#766500'/>
<text x='1390' y='19' fill='#ffffff' text-anchor='middle' font-weight='bold'>lab-pi</text>
<rect x='1510' y='0' width='151' height='604' rx='8' fill='#f3f5f9'/>
<rect x='1510' y='0' width='151' height='30' rx='8' fill='#036a9c'/>
<text x='1585' y='19' fill='#ffffff' text-anchor='middle' font-weight='bold'>orders-db</text>
<g transform='translate(0 30)'>
<g><title>edge → sshd :22</title>
<path d="M137 210 H363" fill="none" stroke="#334155" stroke-width="364" stroke-dasharray="none"/>
<path d="M137 210 H363" fill="none" stroke="#aebacb" stroke-width="360"/>
<rect x='134' y='26' width='6' height='368' rx='2' fill='#334155'/>
<rect x='360' y='26' width='6' height='368' rx='2' fill='#334155'/>
<text x='240' y='44' fill='#1e293b' text-anchor='middle' font-weight='bold'>edge</text>
<path d='M264 35l6 5l-6 5' fill='none' stroke='#334155' stroke-width='2'/>
<text x='403' y='44' fill='#5b677a' text-anchor='middle' font-weight='normal'>sshd :22</text>
</g>
<g><title>prod → sshd :22</title>
<path d="M127 251 H918" fill="none" stroke="#475569" stroke-width="126" stroke-dasharray="none"/>
<path d="M127 251 H918" fill="none" stroke="#dbe1ea" stroke-width="122"/>
<rect x='124' y='186' width='6' height='130' rx='2' fill='#475569'/>
<rect x='915' y='186' width='6' height='130' rx='2' fill='#475569'/>
<text x='240' y='204' fill='#1e293b' text-anchor='middle' font-weight='bold'>prod</text>
<path d='M264 195l6 5l-6 5M802 195l6 5l-6 5' fill='none' stroke='#475569' stroke-width='2'/>
<text x='958' y='204' fill='#5b677a' text-anchor='middle' font-weight='normal'>sshd :22</text>
</g>
<g><title>-L 2201:vault:22 → vault:22</title>
<path d="M127 98 H1075" fill="none" stroke="#4d7c0f" stroke-width="92" stroke-dasharray="none"/>
<path d="M127 98 H1075" fill="none" stroke="#dcf2b4" stroke-width="90"/>
<rect x='126' y='52' width='2' height='92' rx='0' fill='#4d7c0f'/>
<rect x='1074' y='52' width='2' height='92' rx='0' fill='#4d7c0f'/>
<text x='240' y='68' fill='#1e293b' text-anchor='middle' font-weight='normal'>-L 2201:vault:22</text>
<path d='M308 59l6 5l-6 5M802 59l6 5l-6 5M1040 59l6 5l-6 5' fill='none' stroke='#4d7c0f' stroke-width='2'/>
<rect x='72' y='54' width='53' height='20' rx='10' fill='#4d7c0f'/>
<text x='98' y='68' fill='#ffffff' text-anchor='middle' font-weight='bold'>:2201</text>
<path d='M1079 54h71l10 10l-10 10h-71z' fill='#ffffff' stroke='#4d7c0f' stroke-width='1.5'/>
<text x='1115' y='68' fill='#4d7c0f' text-anchor='middle' font-weight='bold'>vault:22</text>
</g>
<g><title>secrets → sshd :22</title>
<path d="M117 105 H1085" fill="none" stroke="#475569" stroke-width="58" stroke-dasharray="none"/>
<path d="M117 105 H1085" fill="none" stroke="#dbe1ea" stroke-width="54"/>
<rect x='114' y='74' width='6' height='62' rx='2' fill='#475569'/>
<rect x='1082' y='74' width='6' height='62' rx='2' fill='#475569'/>
<text x='240' y='92' fill='#1e293b' text-anchor='middle' font-weight='bold'>secrets</text>
<path d='M275 83l6 5l-6 5M802 83l6 5l-6 5M1040 83l6 5l-6 5' fill='none' stroke='#475569' stroke-width='2'/>
<text x='1125' y='92' fill='#5b677a' text-anchor='middle' font-weight='normal'>sshd :22</text>
</g>
<g><title>call-home → sshd :22</title>
<path d="M1323 483 H692" fill="none" stroke="#334155" stroke-width="126" stroke-dasharray="none"/>
<path d="M1323 483 H692" fill="none" stroke="#aebacb" stroke-width="122"/>
<rect x='1320' y='418' width='6' height='130' rx='2' fill='#334155'/>
<rect x='689' y='418' width='6' height='130' rx='2' fill='#334155'/>
<text x='1268' y='436' fill='#1e293b' text-anchor='middle' font-weight='bold'>call-home</text>
<path d='M808 427l-6 5l6 5M1046 427l-6 5l6 5M1226 427l-6 5l6 5' fill='none' stroke='#334155' stroke-width='2'/>
<text x='652' y='436' fill='#5b677a' text-anchor='middle' font-weight='normal'>sshd :22</text>
</g>
<g><title>-R 2222:localhost:22 → lab-pi:22</title>
<path d="M682 490 H1333" fill="none" stroke="#766500" stroke-width="92" stroke-dasharray="none"/>
<path d="M682 490 H1333" fill="none" stroke="#f6efad" stroke-width="90"/>
<rect x='681' y='444' width='2' height='92' rx='0' fill='#766500'/>
<rect x='1332' y='444' width='2' height='92' rx='0' fill='#766500'/>
<text x='795' y='460' fill='#1e293b' text-anchor='middle' font-weight='normal'>-R 2222:localhost:22</text>
<path d='M877 451l6 5l-6 5M1040 451l6 5l-6 5M1255 451l6 5l-6 5' fill='none' stroke='#766500' stroke-width='2'/>
<rect x='627' y='446' width='53' height='20' rx='10' fill='#766500'/>
<text x='653' y='460' fill='#ffffff' text-anchor='middle' font-weight='bold'>:2222</text>
<path d='M1337 446h78l10 10l-10 10h-78z' fill='#ffffff' stroke='#766500' stroke-width='1.5'/>
<text x='1377' y='460' fill='#766500' text-anchor='middle' font-weight='bold'>lab-pi:22</text>
</g>
<g><title>lab → sshd :22</title>
<path d="M127 353 H524 A34 34 0 0 1 558 387 V463 A34 34 0 0 0 592 497 H1343" fill="none" stroke="#475569" stroke-width="58" stroke-dasharray="none"/>
<path d="M127 353 H524 A34 34 0 0 1 558 387 V463 A34 34 0 0 0 592 497 H1343" fill="none" stroke="#dbe1ea" stroke-width="54"/>
<rect x='124' y='322' width='6' height='62' rx='2' fill='#475569'/>
<rect x='1340' y='466' width='6' height='62' rx='2' fill='#475569'/>
<text x='240' y='340' fill='#1e293b' text-anchor='middle' font-weight='bold'>lab</text>
<path d='M260 331l6 5l-6 5M802 475l6 5l-6 5M1040 475l6 5l-6 5M1255 475l6 5l-6 5' fill='none' stroke='#475569' stroke-width='2'/>
<text x='1383' y='484' fill='#5b677a' text-anchor='middle' font-weight='normal'>sshd :22</text>
</g>
<g><title>-D 1080 → SOCKS: anywhere</title>
<path d="M127 166 H373" fill="none" stroke="#0f766e" stroke-width="24" stroke-dasharray="none"/>
<path d="M127 166 H373" fill="none" stroke="#bff0e6" stroke-width="22"/>
<rect x='126' y='154' width='2' height='24' rx='0' fill='#0f766e'/>
<rect x='372' y='154' width='2' height='24' rx='0' fill='#0f766e'/>
<text x='240' y='170' fill='#1e293b' text-anchor='middle' font-weight='normal'>-D 1080</text>
<path d='M275 161l6 5l-6 5' fill='none' stroke='#0f766e' stroke-width='2'/>
<rect x='72' y='156' width='53' height='20' rx='10' fill='#0f766e'/>
<text x='98' y='170' fill='#ffffff' text-anchor='middle' font-weight='bold'>:1080</text>
<path d='M377 156h122l10 10l-10 10h-122z' fill='#ffffff' stroke='#0f766e' stroke-width='1.5'/>
<text x='439' y='170' fill='#0f766e' text-anchor='middle' font-weight='bold'>SOCKS: anywhere</text>
</g>
<g><title>-L 5432:10.0.2.15:5432 → orders-db:5432</title>
<path d="M117 224 H1522" fill="none" stroke="#036a9c" stroke-width="24" stroke-dasharray="none"/>
<path d="M117 224 H1522" fill="none" stroke="#c2eafc" stroke-width="22"/>
<rect x='116' y='212' width='2' height='24' rx='0' fill='#036a9c'/>
<rect x='1521' y='212' width='2' height='24' rx='0' fill='#036a9c'/>
<text x='240' y='228' fill='#1e293b' text-anchor='middle' font-weight='normal'>-L 5432:10.0.2.15:5432</text>
<path d='M330 219l6 5l-6 5M802 219l6 5l-6 5M1040 219l6 5l-6 5M1255 219l6 5l-6 5M1487 219l6 5l-6 5' fill='none' stroke='#036a9c' stroke-width='2'/>
<rect x='62' y='214' width='53' height='20' rx='10' fill='#036a9c'/>
<text x='88' y='228' fill='#ffffff' text-anchor='middle' font-weight='bold'>:5432</text>
<path d='M1526 214h115l10 10l-10 10h-115z' fill='#ffffff' stroke='#036a9c' stroke-width='1.5'/>
<text x='1584' y='228' fill='#036a9c' text-anchor='middle' font-weight='bold'>orders-db:5432</text>
</g>
<g><title>-L 5433:localhost:5432 → app:5432</title>
<path d="M117 258 H928" fill="none" stroke="#7e22ce" stroke-width="24" stroke-dasharray="none"/>
<path d="M117 258 H928" fill="none" stroke="#ead7fe" stroke-width="22"/>
<rect x='116' y='246' width='2' height='24' rx='0' fill='#7e22ce'/>
<rect x='927' y='246' width='2' height='24' rx='0' fill='#7e22ce'/>
<text x='240' y='262' fill='#1e293b' text-anchor='middle' font-weight='normal'>-L 5433:localhost:5432</text>
<path d='M330 253l6 5l-6 5M802 253l6 5l-6 5' fill='none' stroke='#7e22ce' stroke-width='2'/>
<rect x='62' y='248' width='53' height='20' rx='10' fill='#7e22ce'/>
<text x='88' y='262' fill='#ffffff' text-anchor='middle' font-weight='bold'>:5433</text>
<path d='M932 248h71l10 10l-10 10h-71z' fill='#ffffff' stroke='#7e22ce' stroke-width='1.5'/>
<text x='968' y='262' fill='#7e22ce' text-anchor='middle' font-weight='bold'>app:5432</text>
</g>
<g><title>-R 9000:localhost:3000 → laptop:3000</title>
<path d="M928 292 H117" fill="none" stroke="#1d4ed8" stroke-width="24" stroke-dasharray="none"/>
<path d="M928 292 H117" fill="none" stroke="#d3e3fe" stroke-width="22"/>
<rect x='927' y='280' width='2' height='24' rx='0' fill='#1d4ed8'/>
<rect x='116' y='280' width='2' height='24' rx='0' fill='#1d4ed8'/>
<text x='815' y='296' fill='#1e293b' text-anchor='middle' font-weight='normal'>-R 9000:localhost:3000</text>
<path d='M253 287l-6 5l6 5M725 287l-6 5l6 5' fill='none' stroke='#1d4ed8' stroke-width='2'/>
<rect x='931' y='282' width='53' height='20' rx='10' fill='#1d4ed8'/>
<text x='957' y='296' fill='#ffffff' text-anchor='middle' font-weight='bold'>:9000</text>
<path d='M113 282h-93l-10 10l10 10h93z' fill='#ffffff' stroke='#1d4ed8' stroke-width='1.5'/>
<text x='66' y='296' fill='#1d4ed8' text-anchor='middle' font-weight='bold'>laptop:3000</text>
</g>
<g><title>-L 8200:localhost:8200 → vault:8200</title>
<path d="M107 112 H1095" fill="none" stroke="#4d7c0f" stroke-width="24" stroke-dasharray="none"/>
<path d="M107 112 H1095" fill="none" stroke="#dcf2b4" stroke-width="22"/>
<rect x='106' y='100' width='2' height='24' rx='0' fill='#4d7c0f'/>
<rect x='1094' y='100' width='2' height='24' rx='0' fill='#4d7c0f'/>
<text x='240' y='116' fill='#1e293b' text-anchor='middle' font-weight='normal'>-L 8200:localhost:8200</text>
<path d='M330 107l6 5l-6 5M802 107l6 5l-6 5M1040 107l6 5l-6 5' fill='none' stroke='#4d7c0f' stroke-width='2'/>
<rect x='52' y='102' width='53' height='20' rx='10' fill='#4d7c0f'/>
<text x='78' y='116' fill='#ffffff' text-anchor='middle' font-weight='bold'>:8200</text>
<path d='M1099 102h86l10 10l-10 10h-86z' fill='#ffffff' stroke='#4d7c0f' stroke-width='1.5'/>
<text x='1143' y='116' fill='#4d7c0f' text-anchor='middle' font-weight='bold'>vault:8200</text>
</g>
<g><title>-L 5434:localhost:5432 → lab-pi:5432</title>
<path d="M117 360 H524 A27 27 0 0 1 551 387 V463 A41 41 0 0 0 592 504 H1353" fill="none" stroke="#766500" stroke-width="24" stroke-dasharray="none"/>
<path d="M117 360 H524 A27 27 0 0 1 551 387 V463 A41 41 0 0 0 592 504 H1353" fill="none" stroke="#f6efad" stroke-width="22"/>
<rect x='116' y='348' width='2' height='24' rx='0' fill='#766500'/>
<rect x='1352' y='492' width='2' height='24' rx='0' fill='#766500'/>
<text x='240' y='364' fill='#1e293b' text-anchor='middle' font-weight='normal'>-L 5434:localhost:5432</text>
<path d='M330 355l6 5l-6 5M802 499l6 5l-6 5M1040 499l6 5l-6 5M1255 499l6 5l-6 5' fill='none' stroke='#766500' stroke-width='2'/>
<rect x='62' y='350' width='53' height='20' rx='10' fill='#766500'/>
<text x='88' y='364' fill='#ffffff' text-anchor='middle' font-weight='bold'>:5434</text>
<path d='M1357 494h93l10 10l-10 10h-93z' fill='#ffffff' stroke='#766500' stroke-width='1.5'/>
<text x='1404' y='508' fill='#766500' text-anchor='middle' font-weight='bold'>lab-pi:5432</text>
</g>
</g>
</g>
<g transform='translate(24 718)'>
<path d="M0 8 h28" fill="none" stroke="#334155" stroke-width="16" stroke-dasharray="none"/>
<path d="M0 8 h28" fill="none" stroke="#aebacb" stroke-width="12"/>
<text x='36' y='12' fill='#5b677a' text-anchor='start' font-weight='normal'>SSH session</text>
<path d="M145 8 h28" fill="none" stroke="#0f766e" stroke-width="16" stroke-dasharray="none"/>
<path d="M145 8 h28" fill="none" stroke="#bff0e6" stroke-width="14"/>
<text x='181' y='12' fill='#5b677a' text-anchor='start' font-weight='normal'>forward, in its destination&#39;s color</text>
</g>
<g transform='translate(24 758)'>
<text x='22' y='15' fill='#5b677a' text-anchor='start' font-weight='normal'>LISTENS ON</text>
<text x='138' y='15' fill='#5b677a' text-anchor='start' font-weight='normal'>COMES OUT AT</text>
<text x='357' y='15' fill='#5b677a' text-anchor='start' font-weight='normal'>THROUGH</text>
<text x='547' y='15' fill='#5b677a' text-anchor='start' font-weight='normal'>RULE</text>
<rect x='0' y='22' width='737' height='1' rx='0' fill='#dde3ec'/>
<path d="M0 33 h14" fill="none" stroke="#0f766e" stroke-width="12" stroke-dasharray="none"/>
<path d="M0 33 h14" fill="none" stroke="#bff0e6" stroke-width="10"/>
<text x='22' y='37' fill='#1e293b' text-anchor='start' font-weight='bold'>laptop:1080</text>
<text x='138' y='37' fill='#1e293b' text-anchor='start' font-weight='bold'>anywhere from bastion</text>
<text x='357' y='37' fill='#1e293b' text-anchor='start' font-weight='normal'>edge</text>
<text x='547' y='37' fill='#1e293b' text-anchor='start' font-weight='normal'>-D 1080</text>
<rect x='0' y='44' width='737' height='1' rx='0' fill='#dde3ec'/>
<path d="M0 55 h14" fill="none" stroke="#4d7c0f" stroke-width="12" stroke-dasharray="none"/>
<path d="M0 55 h14" fill="none" stroke="#dcf2b4" stroke-width="10"/>
<text x='22' y='59' fill='#1e293b' text-anchor='start' font-weight='bold'>laptop:2201</text>
<text x='138' y='59' fill='#1e293b' text-anchor='start' font-weight='bold'>vault:22</text>
<text x='357' y='59' fill='#1e293b' text-anchor='start' font-weight='normal'>edge</text>
<text x='547' y='59' fill='#1e293b' text-anchor='start' font-weight='normal'>-L 2201:vault:22</text>
<rect x='0' y='66' width='737' height='1' rx='0' fill='#dde3ec'/>
<path d="M0 77 h14" fill="none" stroke="#036a9c" stroke-width="12" stroke-dasharray="none"/>
<path d="M0 77 h14" fill="none" stroke="#c2eafc" stroke-width="10"/>
<text x='22' y='81' fill='#1e293b' text-anchor='start' font-weight='bold'>laptop:5432</text>
<text x='138' y='81' fill='#1e293b' text-anchor='start' font-weight='bold'>orders-db:5432 (10.0.2.15)</text>
<text x='357' y='81' fill='#1e293b' text-anchor='start' font-weight='normal'>edge &gt; prod</text>
<text x='547' y='81' fill='#1e293b' text-anchor='start' font-weight='normal'>-L 5432:10.0.2.15:5432</text>
<rect x='0' y='88' width='737' height='1' rx='0' fill='#dde3ec'/>
<path d="M0 99 h14" fill="none" stroke="#7e22ce" stroke-width="12" stroke-dasharray="none"/>
<path d="M0 99 h14" fill="none" stroke="#ead7fe" stroke-width="10"/>
<text x='22' y='103' fill='#1e293b' text-anchor='start' font-weight='bold'>laptop:5433</text>
<text x='138' y='103' fill='#1e293b' text-anchor='start' font-weight='bold'>app:5432</text>
<text x='357' y='103' fill='#1e293b' text-anchor='start' font-weight='normal'>edge &gt; prod</text>
<text x='547' y='103' fill='#1e293b' text-anchor='start' font-weight='normal'>-L 5433:localhost:5432</text>
<rect x='0' y='110' width='737' height='1' rx='0' fill='#dde3ec'/>
<path d="M0 121 h14" fill="none" stroke="#766500" stroke-width="12" stroke-dasharray="none"/>
<path d="M0 121 h14" fill="none" stroke="#f6efad" stroke-width="10"/>
<text x='22' y='125' fill='#1e293b' text-anchor='start' font-weight='bold'>laptop:5434</text>
<text x='138' y='125' fill='#1e293b' text-anchor='start' font-weight='bold'>lab-pi:5432</text>
<text x='357' y='125' fill='#1e293b' text-anchor='start' font-weight='normal'>edge &gt; call-home &gt; lab</text>
<text x='547' y='125' fill='#1e293b' text-anchor='start' font-weight='normal'>-L 5434:localhost:5432</text>
<rect x='0' y='132' width='737' height='1' rx='0' fill='#dde3ec'/>
<path d="M0 143 h14" fill="none" stroke="#4d7c0f" stroke-width="12" stroke-dasharray="none"/>
<path d="M0 143 h14" fill="none" stroke="#dcf2b4" stroke-width="10"/>
<text x='22' y='147' fill='#1e293b' text-anchor='start' font-weight='bold'>laptop:8200</text>
<text x='138' y='147' fill='#1e293b' text-anchor='start' font-weight='bold'>vault:8200</text>
<text x='357' y='147' fill='#1e293b' text-anchor='start' font-weight='normal'>edge &gt; secrets</text>
<text x='547' y='147' fill='#1e293b' text-anchor='start' font-weight='normal'>-L 8200:localhost:8200</text>
<rect x='0' y='154' width='737' height='1' rx='0' fill='#dde3ec'/>
<path d="M0 165 h14" fill="none" stroke="#766500" stroke-width="12" stroke-dasharray="none"/>
<path d="M0 165 h14" fill="none" stroke="#f6efad" stroke-width="10"/>
<text x='22' y='169' fill='#1e293b' text-anchor='start' font-weight='bold'>bastion:2222</text>
<text x='138' y='169' fill='#1e293b' text-anchor='start' font-weight='bold'>lab-pi:22</text>
<text x='357' y='169' fill='#1e293b' text-anchor='start' font-weight='normal'>call-home</text>
<text x='547' y='169' fill='#1e293b' text-anchor='start' font-weight='normal'>-R 2222:localhost:22</text>
<rect x='0' y='176' width='737' height='1' rx='0' fill='#dde3ec'/>
<path d="M0 187 h14" fill="none" stroke="#1d4ed8" stroke-width="12" stroke-dasharray="none"/>
<path d="M0 187 h14" fill="none" stroke="#d3e3fe" stroke-width="10"/>
<text x='22' y='191' fill='#1e293b' text-anchor='start' font-weight='bold'>app:9000</text>
<text x='138' y='191' fill='#1e293b' text-anchor='start' font-weight='bold'>laptop:3000</text>
<text x='357' y='191' fill='#1e293b' text-anchor='start' font-weight='normal'>edge &gt; prod</text>
<text x='547' y='191' fill='#1e293b' text-anchor='start' font-weight='normal'>-R 9000:localhost:3000</text>
</g>
<g transform='translate(24 980)'>
<text x='22' y='15' fill='#5b677a' text-anchor='start' font-weight='normal'>SESSION</text>
<text x='116' y='15' fill='#5b677a' text-anchor='start' font-weight='normal'>ENDS AT</text>
<text x='218' y='15' fill='#5b677a' text-anchor='start' font-weight='normal'>THROUGH</text>
<text x='364' y='15' fill='#5b677a' text-anchor='start' font-weight='normal'>FROM</text>
<rect x='0' y='22' width='436' height='1' rx='0' fill='#dde3ec'/>
<path d="M0 33 h14" fill="none" stroke="#334155" stroke-width="12" stroke-dasharray="none"/>
<path d="M0 33 h14" fill="none" stroke="#aebacb" stroke-width="8"/>
<text x='22' y='37' fill='#1e293b' text-anchor='start' font-weight='bold'>edge</text>
<text x='116' y='37' fill='#1e293b' text-anchor='start' font-weight='bold'>bastion:22</text>
<text x='218' y='37' fill='#1e293b' text-anchor='start' font-weight='normal'>-</text>
<text x='364' y='37' fill='#1e293b' text-anchor='start' font-weight='normal'>laptop</text>
<rect x='0' y='44' width='436' height='1' rx='0' fill='#dde3ec'/>
<path d="M0 55 h14" fill="none" stroke="#475569" stroke-width="12" stroke-dasharray="none"/>
<path d="M0 55 h14" fill="none" stroke="#dbe1ea" stroke-width="8"/>
<text x='22' y='59' fill='#1e293b' text-anchor='start' font-weight='bold'>prod</text>
<text x='116' y='59' fill='#1e293b' text-anchor='start' font-weight='bold'>app:22</text>
<text x='218' y='59' fill='#1e293b' text-anchor='start' font-weight='normal'>edge</text>
<text x='364' y='59' fill='#1e293b' text-anchor='start' font-weight='normal'>laptop</text>
<rect x='0' y='66' width='436' height='1' rx='0' fill='#dde3ec'/>
<path d="M0 77 h14" fill="none" stroke="#475569" stroke-width="12" stroke-dasharray="none"/>
<path d="M0 77 h14" fill="none" stroke="#dbe1ea" stroke-width="8"/>
<text x='22' y='81' fill='#1e293b' text-anchor='start' font-weight='bold'>secrets</text>
<text x='116' y='81' fill='#1e293b' text-anchor='start' font-weight='bold'>vault:22</text>
<text x='218' y='81' fill='#1e293b' text-anchor='start' font-weight='normal'>edge</text>
<text x='364' y='81' fill='#1e293b' text-anchor='start' font-weight='normal'>laptop</text>
<rect x='0' y='88' width='436' height='1' rx='0' fill='#dde3ec'/>
<path d="M0 99 h14" fill="none" stroke="#334155" stroke-width="12" stroke-dasharray="none"/>
<path d="M0 99 h14" fill="none" stroke="#aebacb" stroke-width="8"/>
<text x='22' y='103' fill='#1e293b' text-anchor='start' font-weight='bold'>call-home</text>
<text x='116' y='103' fill='#1e293b' text-anchor='start' font-weight='bold'>bastion:22</text>
<text x='218' y='103' fill='#1e293b' text-anchor='start' font-weight='normal'>-</text>
<text x='364' y='103' fill='#1e293b' text-anchor='start' font-weight='normal'>lab-pi</text>
<rect x='0' y='110' width='436' height='1' rx='0' fill='#dde3ec'/>
<path d="M0 121 h14" fill="none" stroke="#475569" stroke-width="12" stroke-dasharray="none"/>
<path d="M0 121 h14" fill="none" stroke="#dbe1ea" stroke-width="8"/>
<text x='22' y='125' fill='#1e293b' text-anchor='start' font-weight='bold'>lab</text>
<text x='116' y='125' fill='#1e293b' text-anchor='start' font-weight='bold'>lab-pi:22</text>
<text x='218' y='125' fill='#1e293b' text-anchor='start' font-weight='normal'>edge &gt; call-home</text>
<text x='364' y='125' fill='#1e293b' text-anchor='start' font-weight='normal'>laptop</text>
</g>
</svg>
