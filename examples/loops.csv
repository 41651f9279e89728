x,y,pressure,pin
19.8,114.7,0.30,
24.4,114.4,0.31,
28.6,113.8,0.33,
33.7,112.7,0.34,
37.8,110.3,0.36,
41.8,108.0,0.37,
45.4,104.9,0.39,
49.2,102.2,0.40,
53.1,98.4,0.41,
56.3,93.8,0.43,
58.8,89.7,0.44,
61.7,85.3,0.46,
64.1,79.8,0.47,
65.8,75.3,0.48,
67.3,69.9,0.50,
68.5,64.8,0.51,
69.7,60.5,0.52,
69.9,55.2,0.54,
70.4,50.7,0.55,
70.2,46.5,0.56,
69.5,42.1,0.57,
68.9,38.3,0.58,
67.6,34.8,0.60,
66.9,31.7,0.61,
65.0,29.7,0.62,
63.7,27.7,0.63,
62.2,26.1,0.64,
60.9,25.1,0.65,
58.7,24.8,0.66,
57.1,25.1,0.67,
55.2,26.2,0.68,
53.5,27.4,0.69,
52.4,29.0,0.70,
50.4,31.5,0.71,
49.7,34.7,0.72,
48.3,37.7,0.72,
47.6,41.6,0.73,
47.0,45.8,0.74,
47.5,50.4,0.74,
47.5,55.1,0.75,
47.4,59.3,0.76,
49.0,64.7,0.76,
49.7,69.8,0.77,
51.4,74.8,0.77,
53.0,79.2,0.78,
55.3,84.0,0.78,
57.8,89.4,0.79,
60.6,93.1,0.79,
63.6,97.3,0.79,
67.6,101.3,0.79,
70.9,104.5,0.80,
75.3,107.7,0.80,
78.8,109.9,0.80,
83.0,112.0,0.80,
87.8,113.4,0.80,
91.8,114.6,0.80,
96.4,115.4,0.80,
100.8,114.8,0.80,
105.8,114.0,0.80,
110.4,112.7,0.80,
114.1,110.8,0.79,
118.1,108.4,0.79,
122.2,106.0,0.79,
126.4,102.4,0.79,
129.3,98.5,0.78,
132.7,94.4,0.78,
135.6,90.5,0.77,
138.2,85.3,0.77,
141.1,80.9,0.76,
143.1,75.8,0.76,
144.6,71.0,0.75,
145.8,66.0,0.74,
146.5,60.5,0.74,
146.8,56.3,0.73,
147.6,51.6,0.72,
147.1,47.0,0.72,
147.1,42.8,0.71,
146.4,38.9,0.70,
145.4,35.6,0.69,
143.9,32.8,0.68,
143.2,29.6,0.67,
141.7,28.2,0.66,
139.8,26.0,0.65,
138.3,25.1,0.64,
136.6,25.1,0.63,
134.1,24.9,0.62,
132.9,26.0,0.61,
131.3,27.5,0.60,
129.3,28.6,0.58,
128.5,30.9,0.57,
127.2,33.8,0.56,
126.2,37.6,0.55,
125.5,41.1,0.54,
125.0,44.9,0.52,
124.6,49.3,0.51,
124.9,54.3,0.50,
125.0,58.9,0.48,
125.4,63.4,0.47,
126.9,68.8,0.46,
128.6,73.9,0.44,
129.9,78.7,0.43,
132.5,83.7,0.41,
134.4,88.7,0.40,
137.9,92.5,0.39,
140.8,97.0,0.37,
144.4,100.7,0.36,
147.6,104.3,0.34,
152.0,107.1,0.33,
155.4,110.0,0.31,
160.3,112.0,0.30,1
161.9,108.8,0.30,
164.2,104.7,0.30,
166.3,101.3,0.30,
167.8,98.3,0.30,
169.9,94.8,0.30,
171.7,91.3,0.30,
173.7,87.2,0.30,
176.0,83.9,0.30,
178.0,80.8,0.30,
180.1,76.6,0.30,
181.8,73.5,0.30,
184.0,70.2,0.30,
186.0,66.2,0.30,
187.8,63.3,0.30,
189.9,59.7,0.30,
192.4,56.1,0.30,
194.1,52.6,0.30,
195.8,49.3,0.30,
197.9,45.8,0.30,
199.8,42.3,0.30,
201.9,45.6,0.30,
203.4,48.7,0.30,
205.4,52.4,0.30,
207.1,55.7,0.30,
208.4,59.2,0.30,
210.7,62.8,0.30,
212.5,66.4,0.30,
214.0,69.9,0.30,
215.8,73.2,0.30,
217.4,77.4,0.30,
219.0,80.6,0.30,
220.8,83.9,0.30,
222.3,87.1,0.30,
224.8,91.3,0.30,
226.5,94.8,0.30,
228.3,97.7,0.30,
229.8,101.5,0.30,
231.5,105.4,0.30,
233.4,108.9,0.30,
234.7,112.1,0.30,
