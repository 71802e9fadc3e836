.conversations { --card-width: 26rem }
.talking-points { margin-block: 0.25rem; padding-inline-start: 0.75rem; border-inline-start: 3px solid var(--primary) }
.talking-points p { margin: 0; white-space: pre-wrap }
footer button { max-width: 100%; height: auto; white-space: normal; overflow-wrap: anywhere }
