P2
# a frame
128 128
255
0 0 0 0 0 0 0 0 0 0 0 0 0 0 0 0 0 0 0 0 0 0 0 0 0 0 0 0 0 0 0 0 0 0 0 0 0 0 0 0 0 0 0 0 0 0 0 0 0 0 0 0 0 0 0 0 128 128 128 128 128 128 128 128 128 128 128 128 128 128 128 128 0 0 0 0 0 0 0 0 0 0 0 0 0 0 0 0 0 0 0 0 0 0 0 0 0 0 0 0 0 0 0 0 0 0 0 0 0 0 0 0 0 0 0 0 0 0 0 0 0 0 0 0 0 0 0 0
0 0 0 0 0 0 0 0 0 0 0 0 0 0 0 0 0 0 0 0 0 0 0 0 0 0 0 0 0 0 0 0 0 0 0 0 0 0 0 0 0 0 0 0 0 0 0 0 0 0 128 128 128 128 128 128 128 128 128 128 128 128 128 128 128 128 128 128 128 128 128 128 128 128 128 128 128 128 0 0 0 0 0 0 0 0 0 0 0 0 0 0 0 0 0 0 0 0 0 0 0 0 0 0 0 0 0 0 0 0 0 0 0 0 0 0 0 0 0 0 0 0 0 0 0 0 0 0
0 0 0 0 0 0 0 0 0 0 0 0 0 0 0 0 0 0 0 0 0 0 0 0 0 0 0 0 0 0 0 0 0 0 0 0 0 0 0 0 0 0 0 0 0 0 128 128 128 128 128 128 128 128 128 128 128 128 128 128 128 128 128 128 128 128 128 128 128 128 128 128 128 128 128 128 128 128 128 128 128 128 0 0 0 0 0 0 0 0 0 0 0 0 0 0 0 0 0 0 0 0 0 0 0 0 0 0 0 0 0 0 0 0 0 0 0 0 0 0 0 0 0 0 0 0 0 0
0 0 0 0 0 0 0 0 0 0 0 0 0 0 0 0 0 0 0 0 0 0 0 0 0 0 0 0 0 0 0 0 0 0 0 0 0 0 0 0 0 0 0 128 128 128 128 128 128 128 128 128 128 128 128 128 219 209 197 182 165 147 127 108 89 72 56 43 33 27 26 28 128 128 128 128 128 128 128 128 128 128 128 128 128 0 0 0 0 0 0 0 0 0 0 0 0 0 0 0 0 0 0 0 0 0 0 0 0 0 0 0 0 0 0 0 0 0 0 0 0 0 0 0 0 0 0 0
0 0 0 0 0 0 0 0 0 0 0 0 0 0 0 0 0 0 0 0 0 0 0 0 0 0 0 0 0 0 0 0 0 0 0 0 0 0 0 0 128 128 128 128 128 128 128 128 128 128 128 228 229 228 223 215 204 191 175 158 139 120 101 83 66 52 40 31 26 26 29 37 48 63 81 102 123 128 128 128 128 128 128 128 128 128 128 128 0 0 0 0 0 0 0 0 0 0 0 0 0 0 0 0 0 0 0 0 0 0 0 0 0 0 0 0 0 0 0 0 0 0 0 0 0 0 0 0
0 0 0 0 0 0 0 0 0 0 0 0 0 0 0 0 0 0 0 0 0 0 0 0 0 0 0 0 0 0 0 0 0 0 0 0 0 0 128 128 128 128 128 128 128 128 128 214 222 227 229 229 226 219 210 199 184 168 151 132 113 95 77 61 48 37 30 26 26 31 39 51 67 85 106 127 149 170 189 206 218 128 128 128 128 128 128 128 128 128 0 0 0 0 0 0 0 0 0 0 0 0 0 0 0 0 0 0 0 0 0 0 0 0 0 0 0 0 0 0 0 0 0 0 0 0 0 0
0 0 0 0 0 0 0 0 0 0 0 0 0 0 0 0 0 0 0 0 0 0 0 0 0 0 0 0 0 0 0 0 0 0 0 0 128 128 128 128 128 128 128 128 199 210 218 225 228 229 228 223 216 205 193 178 161 144 125 107 89 72 57 44 34 28 26 27 32 42 55 71 90 110 132 153 174 192 208 220 227 147 146 219 128 128 128 128 128 128 128 128 0 0 0 0 0 0 0 0 0 0 0 0 0 0 0 0 0 0 0 0 0 0 0 0 0 0 0 0 0 0 0 0 0 0 0 0
0 0 0 0 0 0 0 0 0 0 0 0 0 0 0 0 0 0 0 0 0 0 0 0 0 0 0 0 0 0 0 0 0 0 128 128 128 128 128 128 128 182 195 206 215 222 227 229 229 226 220 211 200 186 171 154 136 118 100 82 66 52 41 32 27 26 28 35 45 58 75 94 115 136 157 177 195 210 221 228 229 146 144 205 187 167 144 128 128 128 128 128 128 128 0 0 0 0 0 0 0 0 0 0 0 0 0 0 0 0 0 0 0 0 0 0 0 0 0 0 0 0 0 0 0 0 0 0
0 0 0 0 0 0 0 0 0 0 0 0 0 0 0 0 0 0 0 0 0 0 0 0 0 0 0 0 0 0 0 0 128 128 128 128 128 128 128 178 190 202 212 220 225 229 229 228 223 216 206 194 180 164 147 129 111 93 76 61 48 37 30 26 26 29 37 48 62 79 98 119 140 161 180 198 212 222 228 229 225 144 142 186 165 142 118 95 73 128 128 128 128 128 128 128 0 0 0 0 0 0 0 0 0 0 0 0 0 0 0 0 0 0 0 0 0 0 0 0 0 0 0 0 0 0 0 0
0 0 0 0 0 0 0 0 0 0 0 0 0 0 0 0 0 0 0 0 0 0 0 0 0 0 0 0 0 0 128 128 128 128 128 128 128 173 186 198 208 217 223 227 229 229 226 220 211 201 188 173 157 140 122 104 87 71 56 44 35 28 26 26 31 39 51 66 83 103 123 144 165 184 200 214 223 229 229 225 215 141 138 163 140 117 93 72 53 39 29 128 128 128 128 128 128 128 0 0 0 0 0 0 0 0 0 0 0 0 0 0 0 0 0 0 0 0 0 0 0 0 0 0 0 0 0 0
0 0 0 0 0 0 0 0 0 0 0 0 0 0 0 0 0 0 0 0 0 0 0 0 0 0 0 0 0 128 128 128 128 128 128 169 182 194 205 214 221 226 229 229 227 223 216 206 195 181 166 150 132 115 97 81 65 52 41 32 27 26 27 33 42 55 70 88 107 128 148 168 187 203 216 224 229 229 224 214 200 138 134 139 115 92 71 53 38 29 26 28 36 128 128 128 128 128 128 0 0 0 0 0 0 0 0 0 0 0 0 0 0 0 0 0 0 0 0 0 0 0 0 0 0 0 0 0
0 0 0 0 0 0 0 0 0 0 0 0 0 0 0 0 0 0 0 0 0 0 0 0 0 0 0 128 128 128 128 128 128 166 179 191 201 211 218 224 228 229 229 225 219 211 201 188 174 159 142 125 107 91 75 60 48 37 30 26 26 29 35 45 58 74 92 112 132 152 172 190 205 217 225 229 228 223 213 198 180 134 129 114 91 70 52 38 29 26 28 36 50 69 92 128 128 128 128 128 128 0 0 0 0 0 0 0 0 0 0 0 0 0 0 0 0 0 0 0 0 0 0 0 0 0 0 0
0 0 0 0 0 0 0 0 0 0 0 0 0 0 0 0 0 0 0 0 0 0 0 0 0 0 128 128 128 128 128 163 175 187 198 208 216 222 227 229 229 227 222 215 206 195 182 167 151 134 117 100 84 69 55 44 35 29 26 26 30 38 48 62 78 97 116 136 156 176 193 207 219 226 229 228 222 211 197 179 158 129 125 90 69 51 38 29 26 28 36 50 69 91 116 142 166 128 128 128 128 128 0 0 0 0 0 0 0 0 0 0 0 0 0 0 0 0 0 0 0 0 0 0 0 0 0 0
0 0 0 0 0 0 0 0 0 0 0 0 0 0 0 0 0 0 0 0 0 0 0 0 0 128 128 128 128 128 172 184 195 205 214 220 226 229 229 228 225 219 211 201 189 175 160 144 127 110 94 78 63 51 40 32 27 26 27 32 40 52 66 83 101 121 141 160 179 196 210 220 227 229 227 221 210 195 177 156 133 124 120 68 51 37 29 26 28 36 50 68 91 115 141 165 188 207 128 128 128 128 128 0 0 0 0 0 0 0 0 0 0 0 0 0 0 0 0 0 0 0 0 0 0 0 0 0
0 0 0 0 0 0 0 0 0 0 0 0 0 0 0 0 0 0 0 0 0 0 0 128 128 128 128 128 170 182 193 203 211 219 224 228 229 229 226 222 215 205 194 182 168 152 136 119 103 87 72 58 46 37 30 26 26 28 34 43 55 70 87 106 125 145 164 182 198 212 222 228 229 227 220 208 193 175 154 132 109 120 116 50 37 29 26 28 36 50 68 90 114 140 164 187 206 220 228 229 128 128 128 128 128 0 0 0 0 0 0 0 0 0 0 0 0 0 0 0 0 0 0 0 0 0 0 0
0 0 0 0 0 0 0 0 0 0 0 0 0 0 0 0 0 0 0 0 0 0 128 128 128 128 128 179 190 200 209 217 223 227 229 229 228 224 218 210 200 188 175 160 144 128 112 96 80 66 53 43 34 28 26 26 30 37 46 59 74 92 110 130 149 168 186 201 214 223 228 229 226 219 207 191 173 152 130 108 86 116 113 37 28 26 28 36 50 68 90 114 139 163 186 205 219 227 229 224 213 128 128 128 128 128 0 0 0 0 0 0 0 0 0 0 0 0 0 0 0 0 0 0 0 0 0 0
0 0 0 0 0 0 0 0 0 0 0 0 0 0 0 0 0 0 0 0 0 128 128 128 128 128 188 198 207 215 221 226 229 229 228 225 220 213 204 193 181 167 152 137 121 105 89 74 61 49 39 32 27 26 27 32 39 50 63 79 96 115 134 153 172 189 204 216 224 229 229 225 217 205 190 171 150 128 106 85 65 113 110 28 26 28 36 50 68 89 113 138 162 185 204 218 227 229 225 214 197 175 128 128 128 128 128 0 0 0 0 0 0 0 0 0 0 0 0 0 0 0 0 0 0 0 0 0
0 0 0 0 0 0 0 0 0 0 0 0 0 0 0 0 0 0 0 0 128 128 128 128 128 197 205 213 220 225 228 229 229 227 222 216 208 198 187 174 160 144 129 113 97 82 68 56 45 36 30 26 26 28 34 42 53 67 83 101 119 139 158 176 192 206 217 225 229 229 225 216 204 188 169 148 127 105 83 64 48 110 109 26 28 36 50 67 88 112 137 161 184 203 218 227 229 226 215 199 178 153 126 128 128 128 128 128 0 0 0 0 0 0 0 0 0 0 0 0 0 0 0 0 0 0 0 0
0 0 0 0 0 0 0 0 0 0 0 0 0 0 0 0 0 0 0 128 128 128 128 195 204 212 218 224 227 229 229 228 224 219 211 202 192 180 166 152 137 121 106 90 76 63 51 41 33 28 26 26 30 36 45 57 71 88 105 124 143 162 179 195 208 219 226 229 229 224 215 202 186 167 147 125 103 82 63 48 35 109 108 28 36 50 67 88 111 136 160 183 202 217 226 229 226 217 201 180 156 129 102 77 55 128 128 128 128 0 0 0 0 0 0 0 0 0 0 0 0 0 0 0 0 0 0 0
0 0 0 0 0 0 0 0 0 0 0 0 0 0 0 0 0 0 128 128 128 128 203 211 217 223 227 229 229 228 225 221 214 206 196 185 172 158 144 129 113 98 83 70 57 46 38 31 27 26 27 31 39 49 61 76 92 110 129 147 166 183 198 211 220 227 229 228 223 213 200 184 165 145 123 102 81 63 47 35 28 108 109 36 49 67 87 111 135 159 181 201 216 226 229 227 218 203 183 159 132 106 80 58 40 29 128 128 128 128 0 0 0 0 0 0 0 0 0 0 0 0 0 0 0 0 0 0
0 0 0 0 0 0 0 0 0 0 0 0 0 0 0 0 0 128 128 128 128 210 216 222 226 228 229 229 227 222 217 209 200 189 177 164 150 136 121 106 91 77 64 52 42 35 29 26 26 28 34 42 52 65 80 97 115 133 152 169 186 201 213 222 228 229 228 222 212 199 182 163 143 121 100 80 62 46 35 28 26 109 110 49 66 87 110 134 158 180 200 215 225 229 227 219 205 185 162 136 109 83 61 43 31 26 28 128 128 128 128 0 0 0 0 0 0 0 0 0 0 0 0 0 0 0 0 0
0 0 0 0 0 0 0 0 0 0 0 0 0 0 0 0 128 128 128 128 216 221 225 228 229 229 227 224 219 212 203 194 182 170 156 142 128 113 98 84 71 58 48 39 32 28 26 26 30 36 45 56 70 85 102 120 138 156 173 189 203 215 223 228 229 227 221 210 197 180 161 141 120 99 79 61 46 35 28 26 28 110 113 66 86 109 133 157 179 199 214 225 229 228 220 206 187 164 139 112 87 64 45 32 26 27 36 52 128 128 128 128 0 0 0 0 0 0 0 0 0 0 0 0 0 0 0 0
0 0 0 0 0 0 0 0 0 0 0 0 0 0 0 128 128 128 128 220 225 228 229 229 228 225 220 214 206 197 186 175 162 148 134 120 105 91 77 65 53 44 36 30 26 26 27 32 39 48 60 74 90 107 124 142 160 177 192 206 217 224 229 229 226 219 209 195 178 160 139 118 97 78 60 45 34 27 26 29 36 113 116 86 108 132 156 178 197 213 224 229 228 221 208 190 167 142 116 90 67 47 34 26 26 34 49 69 95 128 128 128 128 0 0 0 0 0 0 0 0 0 0 0 0 0 0 0
0 0 0 0 0 0 0 0 0 0 0 0 0 0 128 128 128 128 224 227 229 229 228 226 222 216 209 200 190 179 167 154 140 126 112 98 84 71 59 49 40 33 28 26 26 29 34 42 52 64 79 94 111 129 147 164 181 195 208 218 225 229 229 225 218 207 193 176 158 137 116 96 76 59 45 34 27 26 29 36 49 116 120 108 131 155 177 196 212 223 229 229 222 210 192 170 145 119 94 70 50 35 27 26 32 46 65 90 117 146 128 128 128 128 0 0 0 0 0 0 0 0 0 0 0 0 0 0
0 0 0 0 0 0 0 0 0 0 0 0 0 0 128 128 128 128 229 229 229 226 223 217 211 203 193 183 171 159 145 132 118 104 90 77 65 54 44 36 31 27 26 27 30 36 45 56 69 83 99 116 134 151 168 184 198 210 220 226 229 229 225 217 206 191 175 156 135 115 94 75 58 44 34 27 26 29 36 49 65 119 124 130 153 176 195 211 223 229 229 223 211 194 173 149 123 97 73 53 37 28 26 31 43 61 85 111 140 167 128 128 128 128 0 0 0 0 0 0 0 0 0 0 0 0 0 0
0 0 0 0 0 0 0 0 0 0 0 0 0 128 128 128 128 229 229 227 223 219 212 205 196 186 175 163 150 137 123 110 96 83 71 59 49 40 33 29 26 26 28 32 39 48 60 73 88 104 121 139 156 172 188 201 213 221 227 229 228 224 215 204 190 173 154 134 113 93 74 58 44 33 27 26 29 36 49 65 84 123 128 152 174 194 210 222 228 229 224 213 196 176 152 126 101 76 55 39 29 26 29 40 57 80 106 134 162 187 208 128 128 128 128 0 0 0 0 0 0 0 0 0 0 0 0 0
0 0 0 0 0 0 0 0 0 0 0 0 128 128 128 128 229 227 224 220 214 207 198 189 178 167 155 142 129 115 102 89 76 64 54 45 37 31 27 26 26 29 35 42 52 64 78 93 109 126 143 160 176 191 204 215 223 228 229 228 223 214 202 188 171 152 132 112 92 73 57 43 33 27 26 29 36 49 65 84 105 128 132 173 193 209 221 228 229 225 214 198 178 155 130 104 80 58 42 30 26 28 37 53 75 100 128 156 182 204 220 228 128 128 128 128 0 0 0 0 0 0 0 0 0 0 0 0
0 0 0 0 0 0 0 0 0 0 0 128 128 128 128 227 224 220 215 208 200 191 181 170 159 146 133 120 107 94 81 70 59 49 41 34 29 26 26 27 31 37 46 56 68 82 98 114 131 148 164 180 194 207 217 224 228 229 227 222 213 200 186 169 150 130 110 90 72 56 43 33 27 26 29 36 48 64 83 105 127 132 136 192 208 220 228 229 225 216 201 181 158 133 108 83 61 44 32 26 27 35 50 70 95 122 150 177 199 217 227 229 223 128 128 128 128 0 0 0 0 0 0 0 0 0 0 0
0 0 0 0 0 0 0 0 0 0 0 128 128 128 225 221 216 209 202 193 184 173 162 150 138 125 112 99 87 75 63 53 44 37 31 27 26 26 28 33 40 49 60 73 87 103 119 136 152 168 184 197 209 218 225 229 229 227 220 211 199 184 167 148 128 108 89 71 55 42 33 27 26 29 36 48 64 83 104 126 149 136 139 207 220 227 229 226 217 202 184 161 137 111 87 65 46 33 26 26 33 47 66 90 117 144 171 195 213 225 229 226 214 195 128 128 128 0 0 0 0 0 0 0 0 0 0 0
0 0 0 0 0 0 0 0 0 0 128 128 128 128 216 210 203 195 186 176 165 153 141 129 116 104 91 79 68 58 48 40 34 29 26 26 27 30 36 43 53 65 78 92 108 124 140 157 172 187 200 211 220 226 229 229 226 219 209 197 182 165 146 126 107 88 70 54 42 32 27 26 29 36 48 64 82 103 125 148 169 139 142 219 227 229 227 218 204 186 164 140 115 90 68 49 35 27 26 31 44 62 85 111 138 165 190 209 223 229 227 217 200 177 128 128 128 128 0 0 0 0 0 0 0 0 0 0
0 0 0 0 0 0 0 0 0 128 128 128 128 211 204 196 188 178 167 156 145 133 120 108 96 84 72 62 52 44 37 31 28 26 26 28 32 39 47 57 69 83 97 113 129 145 161 176 190 203 213 222 227 229 229 225 218 208 195 180 163 144 125 105 86 69 54 41 32 27 26 29 36 48 63 82 102 124 147 168 188 142 144 226 229 227 219 206 189 167 144 119 94 71 52 37 28 26 30 41 58 80 105 132 159 184 205 220 228 229 221 205 183 157 127 128 128 128 128 0 0 0 0 0 0 0 0 0
0 0 0 0 0 0 0 0 0 128 128 128 205 197 189 180 169 159 147 136 124 112 100 88 77 66 56 47 40 34 29 26 26 27 30 35 42 51 62 74 88 102 118 134 150 165 180 194 206 215 223 228 229 228 224 217 206 193 178 161 142 123 104 85 68 53 41 32 27 26 29 36 48 63 81 101 123 145 167 187 204 144 146 229 228 220 208 191 170 147 122 98 75 55 39 29 26 28 38 54 75 99 126 153 179 201 217 227 229 223 210 190 164 135 106 78 128 128 128 0 0 0 0 0 0 0 0 0
0 0 0 0 0 0 0 0 128 128 128 128 190 181 171 161 150 139 127 115 103 92 80 70 60 51 43 36 31 27 26 26 28 32 38 45 55 66 79 93 108 123 139 154 170 184 197 208 217 224 228 229 228 223 215 204 191 176 159 140 121 102 84 67 52 40 32 27 26 29 36 48 62 80 101 122 144 166 185 203 216 146 147 228 222 210 193 173 150 126 101 78 58 42 31 26 27 36 50 70 94 120 147 173 196 214 225 229 226 214 196 172 144 114 86 61 128 128 128 128 0 0 0 0 0 0 0 0
0 0 0 0 0 0 0 0 128 128 128 182 172 162 152 141 129 118 106 95 84 73 63 54 46 39 33 29 26 26 26 29 34 41 49 59 71 84 98 113 128 144 159 174 188 200 211 219 225 229 229 227 222 214 203 189 174 157 138 119 101 83 66 52 40 31 27 26 29 36 47 62 80 100 121 143 164 184 201 215 225 147 146 223 212 196 176 154 130 105 82 61 44 32 26 27 34 47 65 88 114 141 168 191 210 223 229 227 218 201 179 152 123 94 67 46 32 128 128 128 0 0 0 0 0 0 0 0
0 0 0 0 0 0 0 128 128 128 128 163 153 143 132 120 109 98 87 77 66 57 49 41 35 31 27 26 26 28 31 37 44 53 64 76 89 103 118 133 148 163 178 191 203 213 221 226 229 229 226 221 212 201 187 172 155 136 118 99 81 65 51 39 31 26 26 29 36 47 62 79 99 120 142 163 183 200 214 224 229 146 146 213 198 179 157 133 109 85 64 47 34 27 26 32 44 61 83 108 135 162 186 206 221 228 229 221 206 185 160 131 102 75 52 35 27 128 128 128 128 0 0 0 0 0 0 0
0 0 0 0 0 0 0 128 128 128 154 144 133 122 112 101 90 79 69 60 52 44 38 32 29 26 26 26 29 34 40 48 57 68 81 94 108 123 138 153 168 182 194 206 215 222 227 229 229 226 219 211 199 185 170 153 135 116 98 80 64 50 39 31 26 26 29 36 47 61 79 98 119 141 162 181 199 213 223 229 229 146 144 200 182 160 137 113 89 68 49 36 28 26 30 41 57 78 103 129 155 180 201 218 227 229 224 211 192 167 139 110 82 58 40 28 26 32 128 128 128 0 0 0 0 0 0 0
0 0 0 0 0 0 128 128 128 128 135 124 113 103 92 82 72 63 54 47 40 34 30 27 26 26 28 31 36 43 52 62 73 86 99 113 128 143 158 172 185 198 208 217 224 228 229 228 225 218 209 197 183 168 151 133 114 96 79 63 50 39 31 26 26 29 36 47 61 78 97 118 139 160 180 198 212 222 228 229 225 144 142 185 164 141 116 93 71 52 38 29 26 29 38 53 73 97 123 149 175 197 214 225 229 226 215 198 175 148 119 91 65 45 31 26 29 41 128 128 128 128 0 0 0 0 0 0
0 0 0 0 0 0 128 128 128 125 115 105 94 84 74 65 57 49 42 36 31 28 26 26 27 29 34 40 47 56 66 78 91 105 119 133 148 162 176 189 201 211 219 225 228 229 228 224 217 207 195 181 166 149 131 113 95 78 62 49 38 31 26 26 29 36 47 61 78 97 117 138 159 179 196 211 221 228 229 226 218 142 139 167 144 120 97 75 55 40 30 26 27 35 49 68 91 117 143 169 191 210 223 229 228 219 203 182 156 127 99 72 50 34 26 27 36 54 78 128 128 128 0 0 0 0 0 0
0 0 0 0 0 128 128 128 128 106 96 86 76 67 59 51 44 38 33 29 27 26 26 28 31 36 43 51 61 71 83 96 110 124 138 153 167 180 192 204 213 220 226 229 229 227 223 215 206 193 179 164 147 129 111 93 77 62 49 38 30 26 26 29 36 46 60 77 96 116 137 158 177 195 210 221 227 229 227 219 206 139 135 148 124 101 78 59 43 32 26 27 33 46 64 86 110 137 162 186 206 220 228 229 222 208 188 164 136 107 80 57 39 28 26 32 47 69 96 128 128 128 128 0 0 0 0 0
0 0 0 0 0 128 128 128 97 87 78 69 61 53 46 40 34 30 27 26 26 27 30 34 40 47 55 65 76 89 102 115 129 143 158 171 184 196 206 215 222 227 229 229 227 221 214 204 192 177 162 145 127 109 92 76 61 48 38 30 26 26 29 36 46 60 76 95 115 136 156 176 194 208 220 227 229 227 220 208 193 136 132 128 105 82 62 45 33 27 26 31 43 59 80 104 130 156 180 201 217 227 229 225 213 195 171 144 116 88 63 44 31 26 29 41 61 86 116 146 128 128 128 0 0 0 0 0
0 0 0 0 128 128 128 128 79 71 62 55 47 41 36 31 28 26 26 26 28 32 37 43 51 60 70 82 94 107 121 135 148 162 175 188 199 209 217 223 228 229 229 226 220 212 202 190 175 160 143 125 108 91 75 60 47 37 30 26 26 29 36 46 60 76 94 114 134 155 174 192 207 219 226 229 228 221 210 195 176 133 128 109 86 65 48 35 28 26 30 40 55 75 98 124 150 174 196 213 225 229 227 217 201 179 153 125 97 71 49 34 26 27 36 53 77 105 136 165 128 128 128 128 0 0 0 0
0 0 0 0 128 128 128 72 63 56 49 43 37 33 29 27 26 26 27 30 34 40 47 55 65 75 87 99 112 126 140 153 167 179 191 202 211 219 225 228 229 228 225 219 211 200 188 173 158 141 124 106 89 74 59 47 37 30 26 26 29 36 46 59 75 93 113 133 154 173 191 206 218 226 229 228 222 212 198 179 158 129 125 90 69 51 37 29 26 28 37 51 70 93 118 143 168 191 209 222 229 228 221 206 186 161 133 105 79 56 38 28 26 32 46 68 95 125 155 183 206 128 128 128 0 0 0 0
0 0 0 0 128 128 128 57 50 44 38 34 30 27 26 26 26 29 32 37 43 51 60 70 81 92 105 118 131 145 158 171 183 195 205 214 221 226 229 229 228 224 218 209 198 186 171 156 139 122 105 88 73 58 46 37 30 26 26 29 36 46 59 74 92 112 132 152 172 189 205 217 225 229 229 223 214 200 182 162 140 125 121 73 54 40 30 26 27 34 47 65 87 111 137 162 185 205 219 228 229 224 211 192 169 142 114 87 63 43 30 26 29 41 60 85 114 144 173 198 217 128 128 128 0 0 0 0
0 0 0 128 128 128 128 45 39 35 31 28 26 26 26 28 31 35 41 47 55 65 75 86 98 110 123 137 150 163 175 187 198 208 216 222 227 229 229 227 223 216 207 196 184 169 154 137 120 103 87 71 58 46 36 30 26 26 29 36 45 58 74 91 111 131 151 170 188 203 216 224 229 229 224 215 202 185 165 144 121 122 118 58 42 32 26 26 32 44 60 81 105 130 156 179 200 216 226 229 226 216 199 177 151 123 95 70 49 34 26 27 36 52 75 103 133 163 189 211 225 128 128 128 128 0 0 0
0 0 0 128 128 128 40 35 32 29 27 26 26 27 30 33 38 44 52 60 70 80 91 103 116 129 142 155 168 180 191 201 210 218 224 227 229 229 227 222 215 206 194 182 167 152 135 118 102 86 70 57 45 36 29 26 26 29 35 45 58 73 91 110 129 149 168 186 202 214 224 229 229 225 217 204 188 169 147 125 102 119 115 45 34 27 26 30 41 56 76 99 124 149 173 195 212 224 229 228 219 204 184 159 132 104 78 55 38 28 26 32 45 66 92 122 152 180 203 220 229 228 128 128 128 0 0 0
0 0 0 128 128 128 32 29 27 26 26 27 29 32 36 42 48 56 65 75 86 97 109 122 134 147 160 172 184 194 204 213 220 225 228 229 229 226 221 213 204 192 180 165 150 133 117 100 84 70 56 45 36 29 26 26 29 35 45 57 72 90 108 128 148 167 185 200 213 223 228 229 226 218 207 191 172 151 129 106 84 116 113 36 28 26 29 38 52 71 93 117 142 167 189 208 221 228 229 223 210 191 167 141 113 86 62 43 31 26 29 40 58 82 111 141 170 195 215 227 229 223 128 128 128 0 0 0
0 0 128 128 128 128 27 26 26 26 28 31 34 39 46 53 61 70 80 91 103 115 127 140 152 164 176 188 198 207 215 221 226 229 229 228 225 219 212 202 191 177 163 148 131 115 99 83 69 55 44 35 29 26 26 29 35 45 57 72 89 107 127 146 165 183 199 212 222 228 229 227 220 209 194 176 155 133 110 89 68 113 111 29 26 28 35 48 66 87 111 136 160 183 203 218 227 229 225 214 197 175 150 122 95 70 49 34 26 27 35 51 73 100 129 159 186 208 223 229 226 214 128 128 128 128 0 0
0 0 128 128 128 26 26 26 27 30 33 38 43 50 57 66 76 86 97 108 120 133 145 157 169 181 191 201 210 217 223 227 229 229 228 224 218 210 200 189 175 161 146 130 113 97 82 68 55 44 35 29 26 26 29 35 44 57 71 88 106 125 145 164 182 197 211 221 227 229 227 221 211 196 179 159 137 115 93 72 55 111 109 26 27 33 44 61 81 104 129 154 177 198 214 225 229 227 218 203 183 158 131 104 78 56 39 28 26 31 44 64 89 118 148 176 200 218 228 229 220 203 179 128 128 128 0 0
0 0 128 128 128 26 27 29 32 36 41 47 54 62 71 81 91 103 114 126 138 150 162 174 185 195 204 212 219 224 228 229 229 227 223 216 208 198 186 173 159 144 128 112 96 81 67 54 43 35 29 26 26 29 35 44 56 70 87 105 124 143 162 180 196 209 220 227 229 228 222 213 199 182 162 141 119 97 76 58 43 110 109 26 31 41 56 75 98 122 147 171 192 210 222 229 229 222 209 190 167 140 113 87 63 44 31 26 28 38 56 79 107 136 165 191 212 225 229 225 211 190 162 128 128 128 0 0
0 0 128 128 128 28 31 35 40 45 52 59 68 77 87 97 108 120 132 143 155 167 178 189 198 207 215 221 225 228 229 229 226 221 215 206 196 184 171 157 142 126 110 95 80 66 53 43 35 29 26 26 29 35 44 56 70 86 104 123 142 161 178 194 208 219 226 229 228 223 214 201 185 166 145 123 101 80 62 46 34 109 108 29 38 52 70 92 115 140 164 186 205 219 227 229 225 214 197 175 149 122 96 71 50 35 27 26 34 48 70 96 125 154 181 204 221 229 228 218 200 174 144 128 128 128 0 0
0 128 128 128 128 34 38 43 50 57 64 73 82 93 103 114 126 137 149 160 172 182 192 202 210 217 222 226 229 229 228 225 220 213 205 194 182 169 155 140 124 109 93 79 65 53 43 34 29 26 26 29 35 44 55 69 85 103 121 140 159 177 193 207 218 225 229 229 225 216 204 188 170 149 128 106 85 66 49 37 29 108 109 35 48 65 86 109 133 158 180 200 215 226 229 227 218 203 182 158 132 105 79 57 40 29 26 30 42 61 85 113 143 171 196 215 226 229 223 208 186 158 127 128 128 128 128 0
0 128 128 128 37 42 48 54 62 70 79 88 98 109 120 131 143 154 165 176 186 196 205 212 219 224 227 229 229 228 224 219 212 203 192 180 167 153 138 123 107 92 78 64 52 42 34 29 26 26 29 35 43 55 68 84 101 120 139 157 175 128 128 128 128 128 128 225 218 206 191 173 153 132 110 89 69 53 39 30 26 109 110 44 60 80 102 126 151 174 194 211 223 229 228 221 208 190 167 141 114 88 64 45 32 26 27 37 53 75 102 131 160 186 208 223 229 227 216 196 170 140 109 79 128 128 128 0
0 128 128 128 46 52 59 67 75 84 94 104 115 126 137 148 159 170 180 190 199 208 215 221 225 228 229 229 227 223 217 210 201 190 178 165 151 136 121 106 91 76 63 52 42 34 29 26 26 29 34 43 54 68 83 100 118 137 128 128 128 128 128 128 128 128 128 128 128 128 177 157 136 115 93 74 56 42 32 26 26 109 111 55 74 96 119 144 167 189 207 220 228 229 224 213 197 175 150 124 97 72 52 36 27 26 32 46 66 91 119 148 176 200 217 228 229 221 205 182 154 123 92 64 128 128 128 0
0 128 128 128 57 64 72 81 90 100 110 121 132 143 153 164 175 185 194 203 210 217 222 226 229 229 229 226 222 216 208 199 188 176 163 149 134 119 104 89 75 63 51 41 34 29 26 26 29 34 43 54 67 82 99 117 135 128 128 128 128 128 128 128 128 128 128 128 128 128 128 141 119 98 78 60 45 34 27 26 29 111 113 68 89 112 136 160 182 201 216 226 229 227 218 203 183 159 133 106 81 59 41 30 26 29 40 57 81 108 137 165 191 211 224 229 226 213 193 167 137 105 76 52 128 128 128 0
0 128 128 128 70 78 87 96 106 116 127 137 148 159 169 179 189 198 206 213 219 224 227 229 229 228 225 221 214 207 197 186 174 161 147 132 117 103 88 74 62 51 41 34 28 26 26 29 34 42 53 66 81 98 116 128 128 128 128 128 128 128 128 128 128 128 128 128 128 128 128 128 128 82 64 48 36 28 26 28 35 112 115 83 105 129 153 176 196 212 223 229 228 221 209 190 168 142 116 90 66 47 33 26 27 35 50 71 96 125 154 180 203 220 228 228 220 203 179 150 119 89 62 41 128 128 128 0
0 128 128 128 84 93 103 112 122 133 143 154 164 174 183 193 201 209 215 221 225 228 229 229 228 224 219 213 205 195 184 172 159 145 131 116 101 87 74 61 50 41 33 28 26 26 29 34 42 53 65 80 97 114 128 128 128 128 128 128 128 128 128 128 128 128 128 128 128 128 128 128 128 128 52 39 30 26 27 32 43 115 118 99 122 146 169 190 207 220 228 229 224 214 197 176 152 126 99 75 54 38 28 26 31 43 62 86 113 142 170 194 213 226 229 225 211 190 164 133 103 74 50 33 128 128 128 0
128 128 128 124 99 109 118 128 139 149 159 169 178 188 196 204 211 217 222 226 228 229 229 227 223 218 211 203 193 182 170 157 143 129 114 100 86 73 60 50 40 33 28 26 26 28 34 42 52 65 79 95 113 130 128 128 128 128 128 128 128 128 128 128 128 128 128 128 128 128 128 128 128 128 42 32 26 26 30 40 53 117 121 115 139 162 184 202 217 226 229 227 218 204 184 161 135 109 84 61 43 31 26 28 37 53 75 101 130 158 184 206 221 229 228 218 200 176 147 117 87 60 40 28 26 128 128 128
128 128 128 106 115 125 134 144 154 164 174 183 192 200 207 214 219 224 227 229 229 229 226 222 217 209 201 191 180 168 155 141 127 113 98 85 72 60 49 40 33 28 26 26 28 34 41 52 64 78 94 111 129 128 128 128 128 128 128 128 128 128 128 128 128 128 128 128 128 128 128 128 128 128 128 27 26 29 37 49 66 120 124 131 155 177 197 212 224 229 228 222 209 192 170 145 119 93 69 50 35 27 26 32 46 66 90 118 146 174 197 215 227 229 224 209 188 161 131 100 72 49 33 26 29 128 128 128
128 128 128 121 131 140 150 160 169 178 187 195 203 210 216 221 225 228 229 229 228 225 221 215 208 199 189 178 166 153 139 125 111 97 84 71 59 49 40 33 28 26 26 28 33 41 51 63 77 93 110 127 128 128 128 128 128 128 128 128 128 128 128 128 128 128 128 128 128 128 128 128 128 128 128 128 27 34 45 60 79 123 127 148 170 191 208 220 228 229 225 214 199 178 154 129 103 78 57 40 29 26 29 40 57 79 106 134 162 188 208 223 229 227 217 199 174 145 114 85 59 39 28 26 34 128 128 128
128 128 128 137 146 156 165 174 183 191 199 206 213 218 223 226 228 229 229 227 224 219 213 206 197 187 176 164 151 137 123 110 96 82 70 58 48 40 33 28 26 26 28 33 41 50 62 76 92 108 125 143 128 128 128 128 128 128 128 128 128 128 128 128 128 128 128 128 128 128 128 128 128 128 128 128 31 41 55 73 94 125 130 163 184 202 217 226 229 227 219 205 186 164 138 113 87 65 46 33 26 27 34 49 69 94 122 150 177 200 217 227 229 223 208 186 159 129 98 71 48 32 26 29 42 128 128 128
128 128 128 152 161 170 179 187 195 203 209 215 220 224 227 229 229 229 227 223 218 212 204 195 185 174 162 149 136 122 108 94 81 69 58 48 39 33 28 26 26 28 33 40 50 62 75 90 107 124 141 158 128 128 128 128 128 128 128 128 128 128 128 128 128 128 128 128 128 128 128 128 128 128 128 128 38 51 68 87 109 128 133 177 197 212 223 229 229 222 211 194 172 148 123 97 73 53 37 28 26 30 42 60 83 110 138 165 190 210 224 229 227 216 197 172 143 113 83 58 39 28 26 34 52 128 128 128
128 128 128 166 175 183 191 199 206 212 217 222 225 228 229 229 228 226 222 217 210 202 193 183 172 160 147 134 120 107 93 80 68 57 47 39 33 28 26 26 28 33 40 49 61 74 89 105 122 139 156 128 128 128 128 128 128 128 128 128 128 128 128 128 128 128 128 128 128 128 128 128 128 128 128 128 128 62 81 102 125 131 136 190 207 220 228 229 225 216 201 181 158 133 107 82 61 43 31 26 27 36 52 73 98 125 153 180 202 218 228 229 222 207 184 157 127 97 70 47 32 26 29 42 63 128 128 128
128 128 128 180 188 195 202 209 215 219 224 227 229 229 229 228 225 221 215 208 200 191 181 170 158 145 132 119 105 92 79 67 57 47 39 33 28 26 26 28 33 40 49 60 73 88 103 120 137 154 170 128 128 128 128 128 128 128 128 128 128 128 128 128 128 128 128 128 128 128 128 128 128 128 128 128 128 75 95 117 140 134 138 202 216 225 229 228 220 207 189 167 143 117 92 69 50 35 27 26 32 44 63 86 113 141 168 192 212 224 229 226 215 196 171 142 112 83 57 38 28 26 34 51 76 128 128 128
128 128 128 192 199 206 212 217 221 225 227 229 229 229 227 224 219 213 206 198 189 179 168 156 143 130 117 104 91 78 67 56 47 39 32 28 26 26 28 32 39 48 59 72 86 102 118 135 152 168 184 128 128 128 128 128 128 128 128 128 128 128 128 128 128 128 128 128 128 128 128 128 128 128 128 128 128 88 110 133 155 137 140 212 223 229 229 223 212 196 176 152 127 102 78 57 41 30 26 28 38 54 75 101 128 156 182 204 219 228 229 221 206 183 156 127 97 69 47 32 26 29 41 62 90 128 128 128
128 128 128 203 209 214 219 223 226 228 229 229 228 226 222 218 212 205 196 187 177 166 154 141 128 115 102 90 77 66 55 46 38 32 28 26 26 28 32 39 48 58 71 85 100 117 133 150 166 182 196 128 128 128 128 128 128 128 128 128 128 128 128 128 128 128 128 128 128 128 128 128 128 128 128 128 128 103 125 148 170 139 142 219 227 229 226 217 203 184 162 138 112 88 65 47 34 27 26 33 46 65 89 116 144 170 194 213 225 229 226 214 195 170 141 111 82 57 39 28 26 34 51 75 105 128 128 128
128 128 128 212 217 221 224 227 229 229 229 228 225 221 216 210 203 194 185 175 164 152 139 127 114 101 89 77 65 55 46 38 32 28 26 26 28 32 38 47 57 70 84 99 115 131 148 164 179 193 206 128 128 128 128 128 128 128 128 128 128 128 128 128 128 128 128 128 128 128 128 128 128 128 128 128 128 117 140 162 183 141 144 225 229 228 221 209 192 171 148 123 98 74 54 39 29 26 29 40 56 78 103 131 158 184 205 220 228 229 221 205 183 156 126 97 69 47 32 26 29 41 62 89 120 128 128 128
128 128 128 219 223 226 228 229 229 229 227 224 220 215 208 201 192 183 173 161 150 138 125 112 100 87 76 65 55 46 38 32 28 26 26 28 32 38 46 57 69 82 97 113 129 146 162 177 191 204 214 128 128 128 128 128 128 128 128 128 128 128 128 128 128 128 128 128 128 128 128 128 128 128 128 128 128 132 154 176 195 143 145 228 229 225 215 200 180 158 133 108 84 62 45 32 26 27 34 48 68 91 118 146 172 195 214 225 229 226 214 194 170 141 111 83 58 39 28 26 33 50 74 103 135 128 128 128
128 128 128 224 227 229 229 229 228 226 223 218 213 206 199 190 181 170 159 148 136 123 111 98 86 75 64 54 45 38 32 28 26 26 28 32 38 46 56 68 81 95 111 127 143 160 175 189 202 213 221 227 128 128 128 128 128 128 128 128 128 128 128 128 128 128 128 128 128 128 128 128 128 128 128 128 124 146 168 188 205 144 146 229 227 219 206 189 167 143 118 94 71 52 37 28 26 30 41 58 80 106 133 160 185 206 221 229 228 220 205 183 156 126 97 70 48 32 26 28 40 60 87 117 149 128 128 128
128 128 128 228 229 229 229 228 225 221 217 211 205 197 188 179 168 157 146 134 122 109 97 85 74 63 54 45 38 32 28 26 26 27 31 37 45 55 66 80 94 109 125 141 157 173 187 200 211 220 226 229 128 128 128 128 128 128 128 128 128 128 128 128 128 128 128 128 128 128 128 128 128 128 128 128 138 160 181 199 213 146 147 229 223 212 196 176 154 129 104 80 60 43 31 26 27 35 49 69 93 120 147 173 196 214 226 229 225 213 195 170 142 112 83 58 39 28 26 33 48 72 101 132 163 128 128 128
128 128 128 229 229 229 227 224 220 215 209 203 195 186 177 166 155 144 132 120 108 96 84 73 63 53 45 38 32 28 26 26 27 31 37 44 54 65 78 92 107 123 139 155 170 185 198 209 218 225 229 229 128 128 128 128 128 128 128 128 128 128 128 128 128 128 128 128 128 128 128 128 128 128 128 128 152 173 192 208 220 146 147 226 217 203 185 164 140 115 91 68 50 36 27 26 31 42 59 81 107 134 161 186 206 221 229 228 220 205 183 156 127 98 71 49 33 26 28 39 58 84 115 146 177 128 128 128
128 128 128 229 228 226 223 219 214 208 201 193 184 175 164 154 142 131 119 107 95 83 72 62 53 45 38 32 28 26 26 27 31 36 44 53 64 77 91 105 121 137 153 168 182 196 207 217 224 228 229 228 223 128 128 128 128 128 128 128 128 128 128 128 128 128 128 128 128 128 128 128 128 128 128 144 165 185 202 216 225 147 146 222 210 193 173 150 126 101 78 57 41 30 26 27 36 51 70 94 121 148 174 197 214 226 229 225 214 195 171 143 113 85 60 40 29 26 32 47 69 98 129 160 189 128 128 128
128 128 128 227 225 221 217 212 206 199 191 182 173 162 152 140 129 117 105 94 82 72 62 52 44 37 32 28 26 26 27 31 36 43 52 63 75 89 104 119 135 152 167 182 195 207 216 223 228 229 229 225 218 208 128 128 128 128 128 128 128 128 128 128 128 128 128 128 128 128 128 128 128 128 136 157 178 196 211 222 228 147 146 215 201 182 160 136 112 88 66 48 35 27 26 31 43 60 82 108 135 162 186 206 221 229 229 221 205 184 158 129 99 72 50 34 26 27 38 56 82 111 143 173 199 128 128 128
0 128 128 128 220 216 210 204 197 189 180 170 160 150 139 127 116 104 93 82 71 61 52 44 37 32 28 26 26 27 30 36 43 51 62 74 88 103 119 136 153 169 184 197 208 217 224 228 229 228 225 219 210 199 128 128 128 128 128 128 128 128 128 128 128 128 128 128 128 128 128 128 128 128 149 170 189 206 218 226 229 146 145 208 191 170 147 123 98 76 56 40 30 26 28 36 51 71 95 122 149 174 197 214 226 229 226 214 196 172 144 115 86 61 42 29 26 31 45 67 94 125 156 185 128 128 128 0
0 128 128 128 214 208 202 195 187 178 168 158 148 137 126 114 103 92 81 70 61 52 44 37 32 28 26 26 27 30 35 42 51 61 73 87 103 121 138 156 173 188 201 212 220 226 229 229 228 224 217 209 199 187 173 128 128 128 128 128 128 128 128 128 128 128 128 128 128 128 128 128 128 141 162 182 199 213 223 229 229 146 144 199 180 158 134 109 86 65 47 34 27 26 32 43 61 83 108 135 162 186 206 221 228 229 221 206 185 159 131 102 74 52 35 26 27 36 54 78 107 139 169 196 128 128 128 0
0 128 128 128 207 200 193 185 176 166 156 146 135 124 113 102 91 80 70 60 51 44 37 32 28 26 26 27 30 35 41 50 60 72 87 104 122 141 160 177 192 205 216 223 228 229 229 226 220 213 205 195 183 171 157 141 125 128 128 128 128 128 128 128 128 128 128 128 128 128 128 111 132 154 174 193 208 220 227 229 227 145 142 189 168 145 121 97 74 55 39 29 26 28 37 52 72 95 122 148 174 196 214 225 229 226 215 197 174 146 117 89 63 43 30 26 30 43 64 90 121 152 181 205 128 128 128 0
0 128 128 128 198 191 182 174 164 154 144 133 122 111 100 90 79 69 60 51 44 37 32 28 26 26 27 30 34 41 49 59 72 88 105 124 144 163 181 197 210 219 226 229 229 227 222 215 207 197 187 175 163 151 137 123 108 93 128 128 128 128 128 128 128 128 128 128 128 128 102 123 145 166 185 202 215 225 229 229 223 143 140 178 156 132 108 84 63 46 34 27 26 32 44 61 83 108 135 161 185 205 220 228 229 222 208 187 161 133 104 77 54 37 27 26 34 51 74 103 134 165 192 213 128 128 128 0
0 128 128 128 189 180 172 162 153 142 132 121 110 99 89 78 69 59 51 43 37 32 28 26 26 27 29 34 40 48 58 71 87 106 126 146 166 185 201 214 223 228 229 228 223 216 208 198 187 176 164 152 140 128 115 103 90 77 65 52 41 128 128 128 128 128 128 58 75 94 115 136 157 177 195 210 221 228 229 226 217 142 139 166 143 119 95 73 54 39 29 26 28 37 52 71 95 121 148 173 195 213 225 229 227 216 199 176 149 120 92 66 45 31 26 29 41 60 86 116 147 177 202 220 128 128 128 0
0 128 128 128 128 170 160 151 140 130 119 109 98 88 78 68 59 51 43 37 32 28 26 26 26 29 33 39 47 57 70 87 106 126 148 169 188 204 217 225 229 229 225 218 209 198 187 174 162 149 137 126 114 104 93 83 72 62 52 43 35 28 26 27 32 40 53 68 86 106 127 149 169 188 204 217 225 229 228 222 211 140 137 154 130 106 83 63 46 33 27 26 32 43 61 82 107 134 160 184 204 219 228 229 223 209 189 164 136 107 80 56 38 28 26 33 48 70 98 129 160 188 210 128 128 128 128 0
0 0 128 128 128 158 149 139 128 118 108 97 87 77 67 59 50 43 37 32 29 26 26 26 29 33 39 46 56 69 85 104 126 148 170 190 207 219 227 229 228 222 213 201 188 174 160 146 133 121 109 99 89 80 71 63 56 48 41 35 30 26 26 29 37 47 62 79 98 119 140 161 180 198 212 222 228 229 225 216 203 138 134 142 118 94 72 54 39 29 26 28 37 51 71 94 120 146 172 194 212 224 229 227 217 201 179 152 124 95 69 48 33 26 28 38 56 81 111 142 171 197 217 128 128 128 0 0
0 0 128 128 128 147 137 127 117 106 96 86 76 67 58 50 43 37 32 29 26 26 26 29 32 38 45 54 67 83 102 124 147 170 191 208 220 228 229 226 218 207 193 177 161 145 130 116 104 92 82 73 66 59 52 47 41 37 32 29 26 26 27 33 43 56 72 90 110 131 152 172 190 206 218 226 229 228 221 210 194 136 132 129 106 83 62 46 33 27 26 31 43 60 81 106 132 158 182 203 218 227 229 224 211 192 167 140 111 84 59 41 29 26 31 45 66 93 123 154 182 206 222 128 128 128 0 0
0 0 128 128 128 135 125 115 105 95 85 76 66 58 50 43 37 32 29 26 26 26 28 32 37 44 53 65 80 99 121 145 168 190 208 221 228 229 224 215 201 185 167 149 131 115 100 87 76 67 59 52 46 42 38 34 31 29 27 26 26 27 31 38 50 65 82 101 122 143 163 183 199 213 223 228 229 225 216 202 185 134 130 117 94 72 54 39 29 26 28 36 50 70 93 118 144 170 192 211 223 229 228 219 203 182 156 128 99 73 51 35 26 27 36 53 76 105 135 166 192 213 226 128 128 128 0 0
0 0 128 128 128 128 114 104 94 84 75 66 58 50 43 37 32 29 26 26 26 28 32 37 43 51 62 77 95 117 141 165 188 207 221 228 229 223 212 197 178 158 138 119 102 86 73 62 53 46 41 36 33 31 29 27 26 26 26 26 28 31 37 45 58 74 93 113 134 154 174 192 207 219 227 229 228 221 209 194 174 132 128 106 83 63 46 34 27 26 31 42 59 80 104 130 156 180 201 217 227 229 225 213 195 171 144 116 88 63 43 30 26 29 42 61 87 117 147 177 201 219 128 128 128 128 0 0
0 0 0 128 128 128 103 93 84 74 66 57 50 43 37 33 29 27 26 26 28 31 36 42 50 60 73 91 112 135 160 184 204 219 228 229 223 211 194 174 152 130 109 91 75 62 51 43 37 32 29 27 26 26 26 26 26 27 28 30 33 38 44 54 67 85 104 124 145 166 184 201 214 224 229 229 225 215 202 184 164 130 126 94 73 54 39 30 26 28 36 49 68 91 116 142 167 190 209 222 229 228 221 206 185 160 132 104 77 54 37 27 26 33 49 71 98 129 159 187 209 224 128 128 128 0 0 0
0 0 0 128 128 128 92 83 74 65 57 50 43 37 33 29 27 26 26 28 31 35 42 49 58 70 86 106 129 154 178 200 217 227 229 224 212 194 172 148 125 102 83 66 53 43 35 31 28 26 26 26 26 27 28 30 31 33 35 38 42 47 54 64 77 95 115 136 156 176 193 208 220 227 229 227 220 209 193 174 153 128 123 84 63 46 34 27 26 31 41 57 78 102 127 153 178 199 215 226 229 226 215 198 175 149 121 93 67 47 32 26 28 38 56 81 110 140 170 196 216 227 128 128 128 0 0 0
0 0 0 128 128 128 128 73 65 57 50 43 37 33 29 27 26 26 27 30 35 41 48 57 67 81 99 121 146 171 194 213 225 229 226 214 196 173 148 122 99 78 60 47 37 31 27 26 26 27 28 30 32 35 37 38 40 43 45 48 53 58 65 75 89 106 127 147 167 186 202 215 224 229 229 224 215 202 184 164 141 126 121 74 55 40 30 26 27 35 48 66 88 113 139 164 187 207 221 228 229 222 209 189 165 137 109 82 58 40 29 26 31 44 65 92 121 152 180 204 221 128 128 128 128 0 0 0
0 0 0 0 128 128 128 65 57 50 43 38 33 29 27 26 26 27 30 34 40 47 55 65 77 93 113 137 162 186 207 222 229 228 217 200 177 151 124 98 76 57 43 34 28 26 26 27 30 34 37 40 44 46 49 51 53 56 58 61 65 71 78 88 101 118 138 158 177 194 209 220 227 229 227 220 209 194 175 153 130 124 119 64 47 35 27 26 30 40 55 75 99 124 150 174 196 213 225 229 227 218 201 180 154 126 98 72 50 35 27 27 35 52 75 102 133 163 190 211 225 128 128 128 0 0 0 0
0 0 0 0 128 128 128 57 50 43 38 33 29 27 26 26 27 30 34 39 46 54 63 74 87 106 128 152 177 199 217 227 229 222 206 183 157 128 101 77 57 42 32 27 26 27 30 35 40 45 50 54 58 61 64 66 68 71 73 76 80 85 92 101 114 129 148 168 186 202 215 224 229 229 225 215 202 185 165 142 119 122 118 56 41 31 26 27 34 46 64 85 109 135 161 184 204 219 227 229 224 212 193 170 143 115 88 63 44 31 26 29 40 59 84 113 144 173 198 217 228 128 128 128 0 0 0 0
0 0 0 0 128 128 128 128 43 38 33 30 27 26 26 27 29 33 38 45 52 61 72 83 99 118 141 166 190 210 224 229 226 213 192 166 137 108 81 60 43 32 27 26 28 33 39 46 53 60 66 71 75 78 81 83 85 87 89 91 95 99 106 115 126 141 159 178 195 209 220 227 229 227 221 209 194 176 154 132 109 120 116 49 36 28 26 29 38 53 72 95 120 146 171 193 211 223 229 228 220 205 185 160 132 104 78 55 38 28 26 32 47 68 95 124 155 183 206 222 128 128 128 128 0 0 0 0
0 0 0 0 0 128 128 128 38 33 30 27 26 26 27 29 32 37 44 51 60 70 80 93 110 131 154 178 200 218 228 229 220 202 177 148 118 89 65 46 34 27 26 28 34 42 51 60 68 76 82 88 92 95 98 100 101 103 104 106 109 114 120 128 138 152 169 187 202 215 224 229 229 225 216 203 186 166 144 121 98 118 114 42 32 26 26 32 44 61 82 106 131 156 180 201 216 226 229 226 215 198 175 149 121 94 69 48 33 26 27 37 54 77 105 135 165 191 212 225 128 128 128 0 0 0 0 0
0 0 0 0 0 128 128 128 128 30 27 26 26 26 28 32 36 42 50 58 68 78 90 103 121 143 166 189 209 224 229 226 212 190 162 131 101 74 52 37 28 26 28 34 43 53 64 74 83 92 98 104 108 112 114 116 117 118 119 121 123 127 133 140 150 163 178 195 209 220 227 229 228 221 210 195 177 156 134 111 88 116 113 37 29 26 28 37 50 69 91 116 141 166 189 208 221 228 229 222 209 190 166 139 111 84 60 42 30 26 30 42 61 87 116 146 175 199 218 128 128 128 128 0 0 0 0 0
0 0 0 0 0 0 128 128 128 28 26 26 26 28 31 36 41 48 56 66 76 87 99 113 132 154 177 199 216 227 229 221 203 178 148 117 87 62 43 31 26 27 33 42 53 65 77 88 98 107 114 119 124 127 129 130 131 132 133 134 136 140 145 152 161 173 187 202 215 224 229 229 225 217 204 187 168 146 123 101 79 115 112 33 27 26 31 42 58 78 101 126 152 176 197 214 225 229 227 218 202 181 156 129 101 75 53 36 27 26 33 48 70 96 126 156 184 206 222 128 128 128 0 0 0 0 0 0
0 0 0 0 0 0 128 128 128 128 26 26 28 31 35 40 47 55 64 73 84 96 108 123 142 164 186 206 221 229 227 215 195 167 136 104 75 52 36 27 26 30 38 50 63 76 89 101 111 120 127 133 137 140 142 143 144 144 145 146 148 151 156 163 171 182 195 208 219 227 229 228 222 211 197 179 159 136 113 91 71 113 111 30 26 27 35 48 65 87 111 136 161 184 204 219 227 229 224 213 195 172 146 118 91 66 46 32 26 28 37 55 78 106 136 166 192 213 128 128 128 128 0 0 0 0 0 0
0 0 0 0 0 0 0 128 128 128 26 27 30 34 39 46 53 62 71 82 93 105 118 133 152 173 194 212 225 229 224 210 186 157 125 93 66 45 32 26 27 34 45 58 72 86 100 112 123 131 138 144 148 151 153 154 155 155 156 157 158 161 166 172 180 190 202 214 223 228 229 226 218 205 189 170 149 126 104 82 63 112 110 27 26 30 39 54 73 96 121 146 170 192 210 223 229 228 221 207 187 163 136 108 82 59 41 29 26 30 43 62 87 116 146 175 199 218 128 128 128 0 0 0 0 0 0 0
0 0 0 0 0 0 0 128 128 128 128 30 33 38 44 51 60 69 79 90 102 114 127 142 161 181 201 217 227 229 221 204 179 148 116 85 59 40 29 26 29 38 50 65 80 95 109 121 132 140 147 153 157 160 161 163 163 164 164 165 167 170 174 180 188 198 208 219 226 229 228 223 213 199 181 161 139 117 95 74 56 111 109 26 27 33 45 61 82 105 131 156 179 199 215 226 229 226 217 200 179 154 126 99 73 52 36 27 26 33 48 70 97 126 156 183 206 128 128 128 128 0 0 0 0 0 0 0
0 0 0 0 0 0 0 0 128 128 128 33 37 43 50 58 67 77 87 99 111 123 136 151 169 188 206 221 229 228 218 199 172 141 108 79 54 37 27 26 31 41 55 70 86 101 115 128 138 147 154 159 163 166 168 169 170 171 172 173 174 177 182 187 195 204 214 223 228 229 226 219 207 192 173 152 130 107 86 66 49 110 109 26 28 37 51 69 91 115 140 165 187 206 220 228 229 224 211 193 170 144 117 90 65 46 32 26 28 38 55 78 106 136 165 191 212 128 128 128 0 0 0 0 0 0 0 0
0 0 0 0 0 0 0 0 128 128 128 128 42 48 56 64 74 84 96 108 120 132 145 159 176 194 211 223 229 227 215 194 167 135 103 74 51 35 27 26 32 43 58 74 90 106 120 132 143 152 159 164 168 171 173 174 175 176 177 178 180 183 188 194 201 209 218 225 229 229 224 214 201 184 165 143 121 98 77 59 43 110 109 26 31 41 57 77 99 124 149 173 194 212 223 229 228 220 206 186 162 135 107 81 58 40 29 26 30 42 62 87 115 145 174 198 128 128 128 128 0 0 0 0 0 0 0 0
0 0 0 0 0 0 0 0 0 128 128 128 47 54 62 71 82 93 104 116 129 141 154 167 183 199 214 225 229 225 212 191 163 131 100 71 49 33 26 27 33 45 59 76 92 108 122 135 145 154 161 167 171 174 176 178 179 180 181 183 185 188 193 199 206 214 222 228 229 227 220 209 194 177 156 134 112 90 70 52 39 109 108 27 34 47 64 85 108 133 158 181 201 216 226 229 226 216 200 178 153 126 98 73 52 36 27 26 33 48 69 96 125 154 182 205 128 128 128 0 0 0 0 0 0 0 0 0
0 0 0 0 0 0 0 0 0 128 128 128 128 60 69 79 89 101 112 125 137 149 162 174 189 204 217 227 229 224 210 188 160 129 98 70 48 33 26 27 33 45 59 76 92 108 122 135 146 155 162 167 172 175 178 180 181 183 184 186 189 193 197 203 210 218 225 229 229 225 216 204 188 169 147 125 103 82 63 47 35 109 108 29 38 53 71 93 117 142 167 189 207 221 228 229 223 211 193 170 144 117 90 66 46 32 26 27 37 54 77 104 134 163 189 128 128 128 128 0 0 0 0 0 0 0 0 0
0 0 0 0 0 0 0 0 0 0 128 128 128 128 76 86 97 109 121 133 145 158 169 181 194 208 220 228 229 223 209 187 159 128 98 70 48 33 26 26 33 44 58 74 90 106 120 133 144 153 161 167 171 175 178 180 182 184 186 188 192 196 201 207 214 221 227 229 228 222 212 198 180 160 139 117 95 74 56 42 31 108 109 32 43 59 79 101 126 151 175 195 212 224 229 228 220 206 186 162 135 108 82 59 41 29 26 30 41 60 85 113 143 171 128 128 128 128 0 0 0 0 0 0 0 0 0 0
0 0 0 0 0 0 0 0 0 0 0 128 128 128 83 94 105 117 129 141 153 165 177 188 199 211 222 228 229 222 208 186 159 129 99 72 50 35 27 26 32 42 55 71 87 102 116 129 140 150 158 164 169 173 177 179 182 184 187 190 194 198 204 210 217 224 228 229 226 218 206 191 173 152 130 108 87 67 50 37 29 108 109 35 48 65 86 110 135 159 182 202 217 226 229 226 216 200 179 154 127 99 74 53 37 27 26 32 46 67 93 122 151 179 128 128 128 0 0 0 0 0 0 0 0 0 0 0
0 0 0 0 0 0 0 0 0 0 0 128 128 128 128 101 113 125 137 149 161 173 184 194 204 214 223 229 229 222 208 187 160 131 101 74 52 36 28 26 30 39 51 66 81 97 111 124 135 145 153 160 166 170 174 178 181 184 187 191 195 200 207 213 220 226 229 228 223 214 201 184 165 144 122 100 79 61 45 34 27 108 109 39 53 72 94 118 143 167 189 207 221 228 229 224 211 194 171 145 118 91 67 47 33 26 27 36 52 74 101 130 160 128 128 128 128 0 0 0 0 0 0 0 0 0 0 0
0 0 0 0 0 0 0 0 0 0 0 0 128 128 128 128 121 133 145 157 168 179 190 200 208 217 225 229 228 222 208 188 162 134 105 78 56 39 29 26 28 36 47 60 75 90 104 117 128 138 147 155 161 166 171 175 179 182 187 191 196 202 209 216 223 228 229 227 220 210 195 178 158 136 114 92 72 55 41 31 26 109 110 43 59 79 102 126 151 175 195 212 224 229 228 220 206 187 163 137 110 84 61 42 30 26 29 40 58 81 109 139 128 128 128 128 0 0 0 0 0 0 0 0 0 0 0 0
0 0 0 0 0 0 0 0 0 0 0 0 0 128 128 128 128 140 152 164 175 186 196 205 213 220 226 229 228 221 208 189 165 137 109 83 60 42 31 26 27 32 42 54 68 82 96 109 120 131 140 148 155 161 166 171 176 181 186 191 197 204 211 218 225 229 229 225 217 205 189 171 150 128 106 85 66 49 37 29 26 109 110 48 66 86 110 134 159 182 201 216 226 229 226 217 201 180 156 129 102 77 55 38 28 26 31 44 64 89 117 128 128 128 128 0 0 0 0 0 0 0 0 0 0 0 0 0
0 0 0 0 0 0 0 0 0 0 0 0 0 0 128 128 128 128 159 171 182 192 201 210 217 222 227 229 228 221 209 191 168 142 114 88 65 47 34 27 26 29 37 48 60 73 87 99 111 122 132 140 148 155 161 167 173 178 184 191 198 206 213 221 227 229 228 222 213 199 183 163 142 120 99 78 60 44 33 27 26 109 111 53 72 94 118 142 166 188 206 220 228 229 224 213 195 173 148 121 94 70 49 35 27 26 34 49 70 96 128 128 128 128 0 0 0 0 0 0 0 0 0 0 0 0 0 0
0 0 0 0 0 0 0 0 0 0 0 0 0 0 128 128 128 128 166 177 188 197 206 214 220 225 228 229 228 221 209 192 171 146 120 94 71 52 38 29 26 27 33 42 53 65 77 90 101 113 123 132 140 148 155 162 169 176 183 191 199 207 216 223 228 229 226 219 208 194 176 156 135 113 91 72 54 40 31 26 26 110 112 59 78 101 125 150 173 194 211 223 229 228 221 208 189 166 140 113 87 64 45 32 26 28 37 54 77 104 128 128 128 128 0 0 0 0 0 0 0 0 0 0 0 0 0 0
0 0 0 0 0 0 0 0 0 0 0 0 0 0 0 128 128 128 128 183 193 202 210 217 223 227 229 229 227 221 210 194 174 151 126 101 78 58 42 32 26 26 29 36 45 56 68 80 92 103 113 123 132 141 149 157 165 173 182 191 200 209 218 225 229 229 224 216 204 188 170 149 127 106 85 66 49 37 29 26 28 110 113 65 85 108 133 157 180 200 215 225 229 227 218 203 183 159 133 106 80 58 40 29 26 29 41 60 84 128 128 128 128 0 0 0 0 0 0 0 0 0 0 0 0 0 0 0
0 0 0 0 0 0 0 0 0 0 0 0 0 0 0 0 128 128 128 128 198 207 214 220 225 228 229 229 226 220 210 195 177 155 131 107 84 64 48 36 28 26 27 32 39 49 59 70 82 93 104 114 124 134 143 152 162 171 181 192 202 212 221 227 229 228 222 212 199 182 163 142 120 99 78 60 45 34 27 26 29 111 113 70 92 115 140 164 186 204 219 227 229 225 215 198 177 152 126 99 74 53 37 28 26 32 45 65 128 128 128 128 0 0 0 0 0 0 0 0 0 0 0 0 0 0 0 0
0 0 0 0 0 0 0 0 0 0 0 0 0 0 0 0 0 128 128 128 128 211 217 223 227 229 229 228 225 219 209 196 179 158 136 113 91 71 54 40 31 26 26 28 34 42 51 62 73 84 95 106 116 127 138 148 159 170 181 193 204 215 224 228 229 226 219 208 194 176 156 135 113 92 72 55 41 31 26 26 32 111 114 76 99 123 147 170 192 209 222 228 229 223 211 193 171 145 118 92 68 48 34 26 27 34 50 128 128 128 128 0 0 0 0 0 0 0 0 0 0 0 0 0 0 0 0 0
0 0 0 0 0 0 0 0 0 0 0 0 0 0 0 0 0 0 128 128 128 128 220 225 228 229 229 227 223 217 208 195 180 161 140 119 97 77 60 45 35 28 26 26 30 36 45 54 64 75 87 98 110 121 133 145 157 170 183 195 208 218 226 229 229 224 216 204 188 170 150 128 107 86 67 50 37 29 26 27 34 112 115 83 105 129 154 177 197 213 224 229 228 220 207 188 164 138 112 86 62 44 31 26 28 38 128 128 128 128 0 0 0 0 0 0 0 0 0 0 0 0 0 0 0 0 0 0
0 0 0 0 0 0 0 0 0 0 0 0 0 0 0 0 0 0 0 128 128 128 128 227 229 229 228 225 220 214 205 194 179 162 143 123 102 83 65 50 39 31 27 26 28 32 39 48 58 68 80 91 104 116 129 143 157 171 185 199 212 221 227 229 228 222 212 199 183 164 143 122 100 80 61 46 35 28 26 29 37 113 116 89 112 136 160 182 202 216 226 229 227 217 202 182 158 132 105 79 57 40 29 26 29 128 128 128 128 0 0 0 0 0 0 0 0 0 0 0 0 0 0 0 0 0 0 0
0 0 0 0 0 0 0 0 0 0 0 0 0 0 0 0 0 0 0 0 128 128 128 128 128 229 227 223 218 210 201 191 177 162 144 125 106 87 70 55 43 34 28 26 26 30 35 43 52 62 74 86 99 113 127 142 158 173 189 203 215 223 228 229 226 220 209 195 177 158 137 115 94 74 57 42 32 26 26 31 40 114 117 95 118 143 166 188 206 219 227 229 225 214 198 176 152 125 98 74 53 37 28 128 128 128 128 128 0 0 0 0 0 0 0 0 0 0 0 0 0 0 0 0 0 0 0 0
0 0 0 0 0 0 0 0 0 0 0 0 0 0 0 0 0 0 0 0 0 128 128 128 128 128 226 221 215 207 197 186 173 159 143 126 108 90 74 59 46 37 30 26 26 28 32 39 48 58 70 83 97 112 128 144 161 178 194 207 218 225 229 229 225 217 205 190 172 152 131 109 88 69 52 39 30 26 27 33 44 115 118 101 125 149 172 193 210 222 229 229 223 210 193 171 145 119 92 68 48 34 128 128 128 128 128 0 0 0 0 0 0 0 0 0 0 0 0 0 0 0 0 0 0 0 0 0
0 0 0 0 0 0 0 0 0 0 0 0 0 0 0 0 0 0 0 0 0 0 128 128 128 128 128 219 212 203 193 181 168 154 140 124 107 91 75 61 48 38 31 27 26 27 31 37 46 56 68 82 97 113 130 149 166 183 198 211 221 227 229 228 223 214 201 185 166 146 125 103 83 64 48 36 28 26 28 35 47 116 119 107 131 155 177 197 213 224 229 228 220 207 188 165 139 112 87 63 45 128 128 128 128 128 0 0 0 0 0 0 0 0 0 0 0 0 0 0 0 0 0 0 0 0 0 0
0 0 0 0 0 0 0 0 0 0 0 0 0 0 0 0 0 0 0 0 0 0 0 128 128 128 128 128 208 199 188 176 163 149 134 119 104 89 74 61 49 39 32 27 26 27 30 36 45 56 69 83 100 117 136 154 172 188 202 214 223 228 229 227 221 210 197 180 161 140 119 97 77 60 45 34 27 26 29 38 51 116 120 113 137 160 183 202 216 226 229 227 218 203 183 159 133 107 81 59 128 128 128 128 128 0 0 0 0 0 0 0 0 0 0 0 0 0 0 0 0 0 0 0 0 0 0 0
0 0 0 0 0 0 0 0 0 0 0 0 0 0 0 0 0 0 0 0 0 0 0 0 0 128 128 128 128 128 184 171 158 144 129 114 99 84 71 58 47 38 31 27 26 27 31 37 46 58 72 88 105 123 141 159 177 192 206 217 225 229 229 226 218 207 192 175 155 135 113 92 73 55 42 32 26 26 31 41 55 117 121 118 142 166 187 205 219 227 229 225 215 199 178 154 127 101 128 128 128 128 128 0 0 0 0 0 0 0 0 0 0 0 0 0 0 0 0 0 0 0 0 0 0 0 0 0
0 0 0 0 0 0 0 0 0 0 0 0 0 0 0 0 0 0 0 0 0 0 0 0 0 0 128 128 128 128 128 167 153 138 123 108 94 80 66 55 44 36 30 26 26 27 32 39 49 62 76 93 110 128 147 165 181 197 209 219 226 229 229 224 215 203 188 170 150 129 108 87 68 52 39 30 26 27 33 44 59 118 122 124 148 171 192 209 221 228 229 223 212 195 173 148 122 128 128 128 128 128 0 0 0 0 0 0 0 0 0 0 0 0 0 0 0 0 0 0 0 0 0 0 0 0 0 0
0 0 0 0 0 0 0 0 0 0 0 0 0 0 0 0 0 0 0 0 0 0 0 0 0 0 0 128 128 128 128 128 128 133 118 103 89 75 62 51 41 34 29 26 26 28 34 42 53 66 81 97 115 133 152 169 186 200 212 222 227 229 228 222 213 200 184 165 145 124 103 82 64 48 36 28 26 28 35 47 63 119 123 129 153 176 196 212 223 229 228 222 209 190 168 128 128 128 128 128 128 0 0 0 0 0 0 0 0 0 0 0 0 0 0 0 0 0 0 0 0 0 0 0 0 0 0 0
0 0 0 0 0 0 0 0 0 0 0 0 0 0 0 0 0 0 0 0 0 0 0 0 0 0 0 0 0 128 128 128 128 128 128 99 84 71 59 48 39 32 28 26 26 30 36 45 56 70 85 102 120 138 157 174 190 204 215 223 228 229 227 220 210 196 179 160 140 119 98 78 60 45 34 27 26 29 37 50 67 120 124 134 158 180 200 215 225 229 227 219 205 128 128 128 128 128 128 0 0 0 0 0 0 0 0 0 0 0 0 0 0 0 0 0 0 0 0 0 0 0 0 0 0 0 0 0
0 0 0 0 0 0 0 0 0 0 0 0 0 0 0 0 0 0 0 0 0 0 0 0 0 0 0 0 0 0 128 128 128 128 128 128 128 67 55 45 37 30 27 26 27 31 38 48 60 74 90 107 125 143 161 178 194 207 217 225 229 229 225 218 207 192 175 156 135 114 93 73 56 42 32 27 26 30 39 53 71 121 125 139 163 185 203 217 226 229 226 128 128 128 128 128 128 128 0 0 0 0 0 0 0 0 0 0 0 0 0 0 0 0 0 0 0 0 0 0 0 0 0 0 0 0 0 0
0 0 0 0 0 0 0 0 0 0 0 0 0 0 0 0 0 0 0 0 0 0 0 0 0 0 0 0 0 0 0 0 128 128 128 128 128 128 128 42 35 29 26 26 28 33 41 51 63 78 94 111 130 148 165 182 197 210 220 226 229 229 224 216 204 189 171 151 130 109 89 69 53 40 31 26 26 32 42 57 75 122 126 144 167 188 206 220 227 128 128 128 128 128 128 128 0 0 0 0 0 0 0 0 0 0 0 0 0 0 0 0 0 0 0 0 0 0 0 0 0 0 0 0 0 0 0 0
0 0 0 0 0 0 0 0 0 0 0 0 0 0 0 0 0 0 0 0 0 0 0 0 0 0 0 0 0 0 0 0 0 0 128 128 128 128 128 128 128 28 26 26 29 35 43 54 67 82 98 116 134 152 170 186 200 212 221 227 229 228 223 213 201 185 167 147 126 105 84 66 50 37 29 26 27 33 45 60 79 123 127 149 172 192 209 128 128 128 128 128 128 128 0 0 0 0 0 0 0 0 0 0 0 0 0 0 0 0 0 0 0 0 0 0 0 0 0 0 0 0 0 0 0 0 0 0
0 0 0 0 0 0 0 0 0 0 0 0 0 0 0 0 0 0 0 0 0 0 0 0 0 0 0 0 0 0 0 0 0 0 0 0 128 128 128 128 128 128 128 128 30 36 45 57 70 86 102 120 138 156 173 189 203 215 223 228 229 227 221 211 198 181 163 143 121 100 80 62 47 36 28 26 28 35 47 63 83 123 128 153 128 128 128 128 128 128 128 128 0 0 0 0 0 0 0 0 0 0 0 0 0 0 0 0 0 0 0 0 0 0 0 0 0 0 0 0 0 0 0 0 0 0 0 0
0 0 0 0 0 0 0 0 0 0 0 0 0 0 0 0 0 0 0 0 0 0 0 0 0 0 0 0 0 0 0 0 0 0 0 0 0 0 128 128 128 128 128 128 128 128 128 60 74 89 106 124 142 160 177 192 206 217 224 229 229 226 219 209 195 178 159 138 117 96 77 59 45 34 27 26 29 37 50 67 87 128 128 128 128 128 128 128 128 128 0 0 0 0 0 0 0 0 0 0 0 0 0 0 0 0 0 0 0 0 0 0 0 0 0 0 0 0 0 0 0 0 0 0 0 0 0 0
0 0 0 0 0 0 0 0 0 0 0 0 0 0 0 0 0 0 0 0 0 0 0 0 0 0 0 0 0 0 0 0 0 0 0 0 0 0 0 0 128 128 128 128 128 128 128 128 128 128 128 128 146 164 180 195 208 218 226 229 229 225 217 206 192 174 155 134 113 93 73 56 42 32 27 26 30 128 128 128 128 128 128 128 128 128 128 128 0 0 0 0 0 0 0 0 0 0 0 0 0 0 0 0 0 0 0 0 0 0 0 0 0 0 0 0 0 0 0 0 0 0 0 0 0 0 0 0
0 0 0 0 0 0 0 0 0 0 0 0 0 0 0 0 0 0 0 0 0 0 0 0 0 0 0 0 0 0 0 0 0 0 0 0 0 0 0 0 0 0 0 128 128 128 128 128 128 128 128 128 128 128 128 128 210 220 226 229 229 224 216 204 189 171 151 131 110 89 70 54 128 128 128 128 128 128 128 128 128 128 128 128 128 0 0 0 0 0 0 0 0 0 0 0 0 0 0 0 0 0 0 0 0 0 0 0 0 0 0 0 0 0 0 0 0 0 0 0 0 0 0 0 0 0 0 0
0 0 0 0 0 0 0 0 0 0 0 0 0 0 0 0 0 0 0 0 0 0 0 0 0 0 0 0 0 0 0 0 0 0 0 0 0 0 0 0 0 0 0 0 0 0 128 128 128 128 128 128 128 128 128 128 128 128 128 128 128 128 128 128 128 128 128 128 128 128 128 128 128 128 128 128 128 128 128 128 128 128 0 0 0 0 0 0 0 0 0 0 0 0 0 0 0 0 0 0 0 0 0 0 0 0 0 0 0 0 0 0 0 0 0 0 0 0 0 0 0 0 0 0 0 0 0 0
0 0 0 0 0 0 0 0 0 0 0 0 0 0 0 0 0 0 0 0 0 0 0 0 0 0 0 0 0 0 0 0 0 0 0 0 0 0 0 0 0 0 0 0 0 0 0 0 0 0 128 128 128 128 128 128 128 128 128 128 128 128 128 128 128 128 128 128 128 128 128 128 128 128 128 128 128 128 0 0 0 0 0 0 0 0 0 0 0 0 0 0 0 0 0 0 0 0 0 0 0 0 0 0 0 0 0 0 0 0 0 0 0 0 0 0 0 0 0 0 0 0 0 0 0 0 0 0
0 0 0 0 0 0 0 0 0 0 0 0 0 0 0 0 0 0 0 0 0 0 0 0 0 0 0 0 0 0 0 0 0 0 0 0 0 0 0 0 0 0 0 0 0 0 0 0 0 0 0 0 0 0 0 0 128 128 128 128 128 128 128 128 128 128 128 128 128 128 128 128 0 0 0 0 0 0 0 0 0 0 0 0 0 0 0 0 0 0 0 0 0 0 0 0 0 0 0 0 0 0 0 0 0 0 0 0 0 0 0 0 0 0 0 0 0 0 0 0 0 0 0 0 0 0 0 0
