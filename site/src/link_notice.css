.notice { display: grid; grid-template-columns: 1fr auto; align-items: center; margin: -0.3rem -0.35rem 0.35rem }
.notice { border-radius: 4px; background: #7a2230; color: var(--cream); scroll-margin-top: 7rem }
.notice p { margin: 0; padding: 0.3rem 0 0.3rem 0.6rem; font-size: 0.875rem; line-height: 1.2 }
.notice button { color: inherit }
