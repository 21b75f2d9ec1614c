<svg xmlns="http://www.w3.org/2000/svg" width="790" height="512" viewBox="0 0 790 512" font-family="DejaVu Sans Mono, Menlo, Consolas, Liberation Mono, monospace" font-size="12">
<title>Tunnels inside tunnels</title>
<rect x='0' y='0' width='790' height='512' rx='0' fill='#ffffff'/>
<g transform='translate(24 24)'>
<text y='20' font-size='20' font-weight='bold' fill='#1e293b'>Tunnels inside tunnels</text>
<text x='0' y='42' fill='#5b677a' text-anchor='start' font-weight='normal'>Only ports that lead to orders-db.</text>
<text x='0' y='64' fill='#5b677a' text-anchor='start' font-weight='normal'>In the whole list: 5 sessions, 8 ports, nothing flagged.</text>
</g>
<g transform='translate(24 112)'>
<rect x='0' y='0' width='95' height='178' rx='8' fill='#f3f5f9'/>
<rect x='0' y='0' width='95' height='30' rx='8' fill='#1d4ed8'/>
<text x='47' y='19' fill='#ffffff' text-anchor='middle' font-weight='bold'>laptop</text>
<rect x='297' y='0' width='107' height='178' rx='8' fill='#f3f5f9'/>
<rect x='297' y='0' width='107' height='30' rx='8' fill='#0f766e'/>
<text x='350' y='19' fill='#ffffff' text-anchor='middle' font-weight='bold'>bastion</text>
<rect x='444' y='0' width='107' height='178' rx='8' fill='#f3f5f9'/>
<rect x='444' y='0' width='107' height='30' rx='8' fill='#7e22ce'/>
<text x='497' y='19' fill='#ffffff' text-anchor='middle' font-weight='bold'>app</text>
<rect x='591' y='0' width='151' height='178' rx='8' fill='#f3f5f9'/>
<rect x='591' y='0' width='151' height='30' rx='8' fill='#4d7c0f'/>
<text x='666' y='19' fill='#ffffff' text-anchor='middle' font-weight='bold'>orders-db</text>
<g transform='translate(0 30)'>
<g><title>edge → sshd :22</title>
<path d="M83 74 H309" fill="none" stroke="#334155" stroke-width="92" stroke-dasharray="none"/>
<path d="M83 74 H309" fill="none" stroke="#aebacb" stroke-width="88"/>
<rect x='80' y='26' width='6' height='96' rx='2' fill='#334155'/>
<rect x='306' y='26' width='6' height='96' rx='2' fill='#334155'/>
<text x='186' y='44' fill='#1e293b' text-anchor='middle' font-weight='bold'>edge</text>
<path d='M210 35l6 5l-6 5' fill='none' stroke='#334155' stroke-width='2'/>
<text x='349' y='44' fill='#5b677a' text-anchor='middle' font-weight='normal'>sshd :22</text>
</g>
<g><title>prod → sshd :22</title>
<path d="M73 81 H456" fill="none" stroke="#475569" stroke-width="58" stroke-dasharray="none"/>
<path d="M73 81 H456" fill="none" stroke="#dbe1ea" stroke-width="54"/>
<rect x='70' y='50' width='6' height='62' rx='2' fill='#475569'/>
<rect x='453' y='50' width='6' height='62' rx='2' fill='#475569'/>
<text x='186' y='68' fill='#1e293b' text-anchor='middle' font-weight='bold'>prod</text>
<path d='M210 59l6 5l-6 5M421 59l6 5l-6 5' fill='none' stroke='#475569' stroke-width='2'/>
<text x='496' y='68' fill='#5b677a' text-anchor='middle' font-weight='normal'>sshd :22</text>
</g>
<g><title>-L 5432:10.0.2.15:5432 → orders-db:5432</title>
<path d="M63 88 H603" fill="none" stroke="#4d7c0f" stroke-width="24" stroke-dasharray="none"/>
<path d="M63 88 H603" fill="none" stroke="#dcf2b4" stroke-width="22"/>
<rect x='62' y='76' width='2' height='24' rx='0' fill='#4d7c0f'/>
<rect x='602' y='76' width='2' height='24' rx='0' fill='#4d7c0f'/>
<text x='186' y='92' fill='#1e293b' text-anchor='middle' font-weight='normal'>-L 5432:10.0.2.15:5432</text>
<path d='M276 83l6 5l-6 5M421 83l6 5l-6 5M568 83l6 5l-6 5' fill='none' stroke='#4d7c0f' stroke-width='2'/>
<rect x='8' y='78' width='53' height='20' rx='10' fill='#4d7c0f'/>
<text x='34' y='92' fill='#ffffff' text-anchor='middle' font-weight='bold'>:5432</text>
<path d='M607 78h115l10 10l-10 10h-115z' fill='#ffffff' stroke='#4d7c0f' stroke-width='1.5'/>
<text x='665' y='92' fill='#4d7c0f' text-anchor='middle' font-weight='bold'>orders-db:5432</text>
</g>
</g>
</g>
<g transform='translate(24 314)'>
<path d="M0 8 h28" fill="none" stroke="#334155" stroke-width="16" stroke-dasharray="none"/>
<path d="M0 8 h28" fill="none" stroke="#aebacb" stroke-width="12"/>
<text x='36' y='12' fill='#5b677a' text-anchor='start' font-weight='normal'>SSH session</text>
<path d="M145 8 h28" fill="none" stroke="#0f766e" stroke-width="16" stroke-dasharray="none"/>
<path d="M145 8 h28" fill="none" stroke="#bff0e6" stroke-width="14"/>
<text x='181' y='12' fill='#5b677a' text-anchor='start' font-weight='normal'>forward, in its destination&#39;s color</text>
</g>
<g transform='translate(24 354)'>
<text x='22' y='15' fill='#5b677a' text-anchor='start' font-weight='normal'>LISTENS ON</text>
<text x='131' y='15' fill='#5b677a' text-anchor='start' font-weight='normal'>COMES OUT AT</text>
<text x='350' y='15' fill='#5b677a' text-anchor='start' font-weight='normal'>THROUGH</text>
<text x='459' y='15' fill='#5b677a' text-anchor='start' font-weight='normal'>RULE</text>
<rect x='0' y='22' width='649' height='1' rx='0' fill='#dde3ec'/>
<path d="M0 33 h14" fill="none" stroke="#4d7c0f" stroke-width="12" stroke-dasharray="none"/>
<path d="M0 33 h14" fill="none" stroke="#dcf2b4" stroke-width="10"/>
<text x='22' y='37' fill='#1e293b' text-anchor='start' font-weight='bold'>laptop:5432</text>
<text x='131' y='37' fill='#1e293b' text-anchor='start' font-weight='bold'>orders-db:5432 (10.0.2.15)</text>
<text x='350' y='37' fill='#1e293b' text-anchor='start' font-weight='normal'>edge &gt; prod</text>
<text x='459' y='37' fill='#1e293b' text-anchor='start' font-weight='normal'>-L 5432:10.0.2.15:5432</text>
</g>
<g transform='translate(24 422)'>
<text x='22' y='15' fill='#5b677a' text-anchor='start' font-weight='normal'>SESSION</text>
<text x='102' y='15' fill='#5b677a' text-anchor='start' font-weight='normal'>ENDS AT</text>
<text x='204' y='15' fill='#5b677a' text-anchor='start' font-weight='normal'>THROUGH</text>
<text x='284' y='15' fill='#5b677a' text-anchor='start' font-weight='normal'>FROM</text>
<rect x='0' y='22' width='356' height='1' rx='0' fill='#dde3ec'/>
<path d="M0 33 h14" fill="none" stroke="#334155" stroke-width="12" stroke-dasharray="none"/>
<path d="M0 33 h14" fill="none" stroke="#aebacb" stroke-width="8"/>
<text x='22' y='37' fill='#1e293b' text-anchor='start' font-weight='bold'>edge</text>
<text x='102' y='37' fill='#1e293b' text-anchor='start' font-weight='bold'>bastion:22</text>
<text x='204' y='37' fill='#1e293b' text-anchor='start' font-weight='normal'>-</text>
<text x='284' y='37' fill='#1e293b' text-anchor='start' font-weight='normal'>laptop</text>
<rect x='0' y='44' width='356' height='1' rx='0' fill='#dde3ec'/>
<path d="M0 55 h14" fill="none" stroke="#475569" stroke-width="12" stroke-dasharray="none"/>
<path d="M0 55 h14" fill="none" stroke="#dbe1ea" stroke-width="8"/>
<text x='22' y='59' fill='#1e293b' text-anchor='start' font-weight='bold'>prod</text>
<text x='102' y='59' fill='#1e293b' text-anchor='start' font-weight='bold'>app:22</text>
<text x='204' y='59' fill='#1e293b' text-anchor='start' font-weight='normal'>edge</text>
<text x='284' y='59' fill='#1e293b' text-anchor='start' font-weight='normal'>laptop</text>
</g>
</svg>
