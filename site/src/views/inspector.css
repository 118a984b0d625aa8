.inspector {
  display: grid; grid-template-columns: repeat(auto-fit, minmax(min(100%, 340px), 1fr)); gap: 10px 32px;
  flex: none; max-height: 42%; overflow: auto; padding: 10px 16px 14px;
  border-top: 1px solid var(--border); background: var(--card); font-size: 13px;
}
header { grid-column: 1 / -1; display: flex; flex-wrap: wrap; align-items: center; gap: 4px 10px }
h2 { margin: 0; font-size: 16px; overflow-wrap: anywhere }
.full-tag { overflow-wrap: anywhere }
header p { margin: 0 auto 0 0 }

.checks { display: grid; align-content: start; gap: 6px; margin: 0; padding: 0; list-style: none }
.checks li { display: grid; grid-template-columns: 1fr auto 72px; align-items: center; gap: 0 10px; margin: 0 }
.checks small { grid-column: 1 / -1; font-size: 12px; color: var(--tone) }
.meter { height: 6px; overflow: hidden; border-radius: 3px; background: var(--border) }
.meter div { height: 100%; background: var(--tone); transition: width 0.15s }

.working { display: grid; grid-template-columns: auto 1fr; align-content: start; gap: 6px 16px; margin: 0 }
.working dt { margin: 0; font-weight: 400; color: var(--muted-foreground) }
.working dd { margin: 0 }
