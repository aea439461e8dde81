.stage { position: relative; container-type: inline-size; }
.frame { position: relative; container-type: inline-size; overflow: hidden; border-radius: 10px; }
.room { display: block; width: 100%; max-width: none; user-select: none; -webkit-user-select: none; touch-action: none; }
.pointing { cursor: grab; }
.dragging { cursor: grabbing; }

.whisper {
  position: absolute;
  top: 1.95cqw;
  left: 1.8%;
  width: 24%;
  margin: 0;
  padding: 1cqw 1.3cqw;
  border: 2px dashed #96621a;
  border-radius: 1.6cqw 1.6cqw 0;
  background: #fff6cf;
  color: var(--ink);
  font-size: 1.7cqw;
  line-height: 1.3;
  pointer-events: none;
}
