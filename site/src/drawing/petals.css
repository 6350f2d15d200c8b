path { opacity: 0; animation: drift 2.4s ease-out }
.shade-0 { fill: #f2a9c0 }
.shade-1 { fill: #fff1c2 }
.shade-2 { fill: #f8dfe2 }

@keyframes drift {
  from { transform: translateY(-110px) scale(1.8) }
  20%, 70% { opacity: 1 }
  to { transform: rotate(260deg) scale(0.7) }
}

@media (prefers-reduced-motion: reduce) {
  path { animation: none }
}
